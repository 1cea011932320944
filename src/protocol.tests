import ./samples { noon }

const load_request = `{"type":"load","load":"A","at":"2027-01-06T12:00:00Z",`
  + `"kg":20000,"celsius":150.5,"arrival":"2027-01-06T12:10:00Z"}`

fn first_answer(datagram: [u8]) -> Text? {
  var convoy = Convoy()
  answer(edit convoy, datagram, noon)
}

test "a load report is acknowledged" {
  expect first_answer(load_request)
    == `{"type":"ack","load":"A","at":"2027-01-06T12:00:00.000Z","status":"recorded"}`
}

test "a malformed load report is refused, and the reply says where" {
  (good, bad, place) = each(
    ("20000", "0", "kg"),
    ("20000", "100001", "kg"),
    ("150.5", "400.1", "celsius"),
    ("150.5", "150.55", "celsius"),
    (`"A"`, `""`, "load"),
    (`"A"`, `"A B"`, "load"),
    ("12:10:00Z", "soon", "arrival"),
    (`"kg":20000,`, "", "kg"),
    (`"kg"`, `"tons":1,"kg"`, "column 55"),
  )
  reply = json.decode<Reply>(first_answer(load_request.replace(good, bad)) else "")
  expect reply is :refused(refused)
    and refused.reason == "malformed"
    and refused.message.contains(place)
}

test "what isn't a request gets no reply, and that includes the server's own replies" {
  expect first_answer(each("", "hello", "[]", `{"type":"load"`)) is none
  reply = first_answer(each(load_request, `{"type":"load"}`)) else panic("a request is answered")
  expect first_answer(reply) is none
}
