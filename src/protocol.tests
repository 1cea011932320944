import ./requests { message, reply_to }
import ./samples { job, noon }

const load_request = `{"type":"load","load":"A","at":"2027-01-06T12:00:00Z",`
  + `"kg":20000,"celsius":150.5,"arrival":"2027-01-06T12:10:00Z"}`

const hopper_request = `{"type":"hopper","at":"2027-01-06T12:00:00Z","kg":10000}`

// Unlike `reply_to`, this allows for a datagram that gets no reply.
fn first_answer(datagram: [u8]) -> Text? {
  var convoy = Convoy()
  answer(job(), edit convoy, datagram, noon)
}

test "a load report is acknowledged" {
  expect first_answer(load_request)
    == `{"type":"ack","load":"A","at":"2027-01-06T12:00:00.000Z","status":"recorded"}`
}

test "a malformed load report is refused, and the reply says where" {
  (good, bad, place) = each(
    ("20000", "0", "kg"),
    ("20000", "100001", "kg"),
    ("150.5", "400.1", "celsius"),
    ("150.5", "150.55", "celsius"),
    (`"A"`, `""`, "load"),
    (`"A"`, `"A B"`, "load"),
    ("12:10:00Z", "soon", "arrival"),
    (`"kg":20000,`, "", "kg"),
    (`"kg"`, `"tons":1,"kg"`, "column 55"),
  )
  reply = json.decode<Reply>(first_answer(load_request.replace(good, bad)) else "")
  expect reply is :refused(refused)
    and refused.reason == "malformed"
    and refused.message.contains(place)
}

test "a field may be at its limit, and no further" {
  (request, sample, limit, beyond) = each(
    (load_request, "20000", "1", "0"),
    (load_request, "20000", "100000", "100001"),
    (load_request, "150.5", "0", "-0.1"),
    (load_request, "150.5", "400", "400.1"),
    (load_request, "A", "Ticket_2027-01-06.0123456789abcd", "Ticket_2027-01-06.0123456789abcde"),
    (hopper_request, "10000", "0", "-1"),
    (hopper_request, "10000", "100000", "100001"),
  )
  accepted = json.decode<Reply>(first_answer(request.replace(sample, limit)) else "")
  expect accepted is :ack(_) | :advice(_)
  rejected = json.decode<Reply>(first_answer(request.replace(sample, beyond)) else "")
  expect rejected is :refused(refused) and refused.reason == "malformed"
}

test "what isn't a request gets no reply, and that includes the server's own replies" {
  expect first_answer(each("", "hello", "[]", `{"type":"load"`)) is none
  reply = first_answer(each(load_request, hopper_request, `{"type":"load"}`))
    else panic("a request is answered")
  expect first_answer(reply) is none
}

test "advice has the speed, and the loads that were counted and excluded" {
  cold = load_request.replace("A", "B").replace("150.5", "135")
  expect reply_to(job(), [], [load_request, cold, hopper_request])
    == `{"type":"advice","at":"2027-01-06T12:00:00.000Z","status":"keeps_reserve",`
      + `"m_per_min":2.00,"message":"Pave at 2.00 m/min.","empty_in_s":2250,"on_site_kg":10000,`
      + `"counted":["A"],"excluded":[{"load":"B","reason":"too_cold"}]}`
}

test "each warning is in plain words" {
  expect message(reply_to(job(), [], [load_request, hopper_request.replace("10000", "5000")]))
    == "Even at the slowest speed, 1.00 m/min, the hopper will be below its reserve."
  expect message(reply_to(job(), [], [load_request, hopper_request.replace("10000", "3000")]))
    == "Even at the slowest speed, 1.00 m/min, the hopper will be empty in 450 s, waiting for a load."
  expect message(reply_to(job(), [], [hopper_request]))
    == "No usable load is on its way. "
      + "Even at the slowest speed, 1.00 m/min, the hopper will be empty in 1500 s."
}
