import ./samples { job, noon }

const load_request = `{"type":"load","load":"A","at":"2027-01-06T12:00:00Z",`
  + `"kg":20000,"celsius":150.5,"arrival":"2027-01-06T12:10:00Z"}`

const hopper_request = `{"type":"hopper","at":"2027-01-06T12:00:00Z","kg":10000}`

fn first_answer(datagram: [u8]) -> Text? {
  var convoy = Convoy()
  answer(job(), edit convoy, datagram, noon)
}

test "a load report is acknowledged" {
  expect first_answer(load_request)
    == `{"type":"ack","load":"A","at":"2027-01-06T12:00:00.000Z","status":"recorded"}`
}

test "a malformed load report is refused, and the reply says where" {
  (good, bad, place) = each(
    ("20000", "0", "kg"),
    ("20000", "100001", "kg"),
    ("150.5", "400.1", "celsius"),
    ("150.5", "150.55", "celsius"),
    (`"A"`, `""`, "load"),
    (`"A"`, `"A B"`, "load"),
    ("12:10:00Z", "soon", "arrival"),
    (`"kg":20000,`, "", "kg"),
    (`"kg"`, `"tons":1,"kg"`, "column 55"),
  )
  reply = json.decode<Reply>(first_answer(load_request.replace(good, bad)) else "")
  expect reply is :refused(refused)
    and refused.reason == "malformed"
    and refused.message.contains(place)
}

test "a field may be at its limit, and no further" {
  (request, sample, limit, beyond) = each(
    (load_request, "20000", "1", "0"),
    (load_request, "20000", "100000", "100001"),
    (load_request, "150.5", "0", "-0.1"),
    (load_request, "150.5", "400", "400.1"),
    (load_request, "A", "Ticket_2027-01-06.0123456789abcd", "Ticket_2027-01-06.0123456789abcde"),
    (hopper_request, "10000", "0", "-1"),
    (hopper_request, "10000", "100000", "100001"),
  )
  accepted = json.decode<Reply>(first_answer(request.replace(sample, limit)) else "")
  expect accepted is :ack(_) | :advice(_)
  rejected = json.decode<Reply>(first_answer(request.replace(sample, beyond)) else "")
  expect rejected is :refused(refused) and refused.reason == "malformed"
}

test "what isn't a request gets no reply, and that includes the server's own replies" {
  expect first_answer(each("", "hello", "[]", `{"type":"load"`)) is none
  reply = first_answer(each(load_request, hopper_request, `{"type":"load"}`))
    else panic("a request is answered")
  expect first_answer(reply) is none
}

// Sends the datagrams in turn, and returns the advice that the last one gets.
fn advice_after(datagrams: [Text]) -> AdviceReply {
  var convoy = Convoy(), reply = ""
  for datagram in datagrams {
    reply = answer(job(), edit convoy, datagram, noon) else panic("no reply")
  }

  :advice(given) = json.decode<Reply>(reply) else panic("the last reply isn't advice")
  given
}

test "advice has the speed, and the loads that were counted and excluded" {
  var convoy = Convoy()
  _ = answer(job(), edit convoy, load_request, noon)
  _ = answer(job(), edit convoy, load_request.replace("A", "B").replace("150.5", "135"), noon)
  expect answer(job(), edit convoy, hopper_request, noon)
    == `{"type":"advice","at":"2027-01-06T12:00:00.000Z","status":"keeps_reserve",`
      + `"m_per_min":2.00,"message":"Pave at 2.00 m/min.","empty_in_s":2250,"on_site_kg":10000,`
      + `"counted":["A"],"excluded":[{"load":"B","reason":"too_cold"}]}`
}

test "each warning is in plain words" {
  expect advice_after([load_request, hopper_request.replace("10000", "5000")]).message
    == "Even at the slowest speed, 1.00 m/min, the hopper will be below its reserve."
  expect advice_after([load_request, hopper_request.replace("10000", "3000")]).message
    == "Even at the slowest speed, 1.00 m/min, the hopper will be empty in 450 s, waiting for a load."
  expect advice_after([hopper_request]).message
    == "No usable load is on its way. "
      + "Even at the slowest speed, 1.00 m/min, the hopper will be empty in 1500 s."
}

test "a hopper report that was overtaken is answered from the newer one" {
  older = `{"type":"hopper","at":"2027-01-06T11:59:59Z","kg":15000}`
  expect advice_after([load_request, hopper_request, older]).on_site_kg == 10_000
}

test "a stale hopper report gets no advice, but its tipped loads stop counting" {
  stale = `{"type":"hopper","at":"2027-01-06T11:57:59Z","kg":25000,"tipped":["A"]}`
  expect first_answer(stale)
    == `{"type":"refused","reason":"stale_reading",`
      + `"message":"The newest hopper reading is too old to advise on. Check the clocks."}`

  given = advice_after([load_request, stale, hopper_request])
  expect given.counted.is_empty() and given.excluded.is_empty()
}

// A is tipped, B is held up, C turns out to be cold, and D goes quiet.
fn story() -> List<Text> {
  earlier = noon - 30s
  requests: List<Request> = [
    :load(Report { ..samples.report("A", earlier), arrival: earlier, waiting: true }),
    :load(Report { ..samples.report("B", earlier), arrival: noon + 1m }),
    :load(samples.report("C", earlier)),
    :load(samples.report("D", noon - 5m)),
    :hopper(HopperReport { at: earlier, kg: 3000 }),
    :hopper(HopperReport { at: noon - 10s, kg: 22_500, tipped: ["A"] }),
    :load(samples.report("B")),
    :load(Report { ..samples.report("C"), celsius: 131 }),
    :hopper(HopperReport { at: noon, kg: 22_000 }),
  ]
  requests.map(request => json.encode(request))
}

test "however datagrams are repeated and reordered, the advice ends up the same" (picks: [u8]) {
  sent = story()
  shuffled = picks.map(pick => sent[Int(pick) % sent.size])
  given = advice_after(shuffled + sent.filter(datagram => not shuffled.has(datagram)) + [sent[4]])
  expect given.m_per_min == 5 and given.on_site_kg == 22_000 and given.counted == ["B"]
  expect given.excluded.map(entry => "{entry.load} {entry.reason.name}").sorted()
    == ["C too_cold", "D stale"]
}

// A report of 20 tonnes. `waiting` is that field's JSON, or none to leave it out.
fn truck(
  id: Str,
  arrival: Moment,
  waiting: Str? = none,
  at: Moment = noon,
  celsius: Str = "150",
) -> Text {
  last_field = if waiting is some(value) { ",\"waiting\":{value}" } else { "" }
  "\{\"type\":\"load\",\"load\":\"{id}\",\"at\":\"{at}\",\"kg\":20000,"
    + "\"celsius\":{celsius},\"arrival\":\"{arrival}\"{last_field}}"
}

// Sends the datagrams in turn, and returns each reply's status, or its reason if it's a refusal.
fn statuses(datagrams: [Text]) -> List<Text> {
  var convoy = Convoy(), found = List<Text>()
  for datagram in datagrams {
    text = answer(job(), edit convoy, datagram, noon) else panic("no reply")
    found.push(match json.decode<Reply>(text) {
      :ack(ack) => ack.status.name
      :advice(given) => given.status.name
      :refused(refused) => refused.reason
    })
  }

  found
}

// The advice after these datagrams, with B ten minutes away and too little in the hopper to last.
fn advice_when_short(datagrams: [Text]) -> AdviceReply {
  advice_after([truck("B", noon + 10m)] + datagrams + [hopper_request.replace("10000", "3000")])
}

fn expect_runs_dry(given: AdviceReply, excluded: [Excluded]) {
  expect given.status == :runs_dry and given.m_per_min == 1 and given.empty_in_s == 450
  expect given.on_site_kg == 3000 and given.counted == ["B"] and given.excluded == excluded
}

test "a truck that's due, and doesn't say that it's waiting, is overdue" {
  late = truck("A", each(noon - 60s, noon, Moment.from_seconds(0)), each(none, "false"))
  expect statuses([late]) == ["recorded"]
  expect_runs_dry(advice_when_short([late]), [Excluded { load: "A", reason: :overdue }])
}

test "a truck that's due by its own clock is overdue, though the server's is behind" {
  late = truck("A", noon + each(2s, 3s), at: noon + 3s)
  expect_runs_dry(advice_when_short([late]), [Excluded { load: "A", reason: :overdue }])
}

test "a waiting truck is mix on site, whatever its arrival" {
  (arrival, celsius) = each((noon - 60s, "150"), (noon + 300s, "131"), (noon + 3h, "131"))
  given = advice_when_short([truck("A", arrival, "true", celsius: celsius)])
  expect given.status == :keeps_reserve and given.m_per_min == 5.25 and given.empty_in_s == 1228
  expect given.on_site_kg == 23_000 and given.counted == ["B", "A"] and given.excluded.is_empty()
}

test "a waiting truck doesn't count if it's cold or its report is stale" {
  arrival = noon + each(300s, 3h)
  cold = truck("A", arrival, "true", celsius: "129.9")
  expect_runs_dry(advice_when_short([cold]), [Excluded { load: "A", reason: :too_cold }])
  stale = truck("A", arrival, "true", at: noon - 121s)
  expect_runs_dry(advice_when_short([stale]), [Excluded { load: "A", reason: :stale }])
}

test "a waiting truck that's sent back to the road stops counting as on site" {
  waiting = truck("A", noon - 60s, "true", at: noon - 10s)
  sent = [waiting, truck("A", noon + 300s), waiting]
  expect statuses(sent) == ["recorded", "recorded", "superseded"]

  given = advice_when_short(sent)
  expect given.status == :below_reserve and given.m_per_min == 1 and given.empty_in_s == 6450
  expect given.on_site_kg == 3000 and given.counted == ["B", "A"] and given.excluded.is_empty()
}

test "the newest report decides between overdue and waiting, in both directions" {
  late = truck("A", noon - 60s, at: noon - 10s)
  expect advice_when_short([late, truck("A", noon - 60s, "true"), late]).on_site_kg == 23_000

  waiting = truck("A", noon - 60s, "true", at: noon - 10s)
  given = advice_when_short([waiting, truck("A", noon - 60s), waiting])
  expect_runs_dry(given, [Excluded { load: "A", reason: :overdue }])
}

test "reports of the same time conflict if only one is waiting, and false is as good as nothing" {
  sent = [truck("A", noon - 60s), truck("A", noon - 60s, "false"), truck("A", noon - 60s, "true")]
  expect statuses(sent) == ["recorded", "duplicate", "conflict"]
  expect_runs_dry(advice_when_short(sent), [Excluded { load: "A", reason: :overdue }])
}

test "`waiting` is true or false, and doesn't stand in for a valid arrival" {
  waiting = truck("A", noon, "true")
  bad = each(
    truck("A", noon, `"yes"`),
    truck("A", noon, `"true"`),
    truck("A", noon, "1"),
    truck("A", noon, "null"),
    waiting.replace(",\"arrival\":\"{noon}\"", ""),
    waiting.replace("\"arrival\":\"{noon}\"", `"arrival":"here"`),
  )
  expect statuses([bad]) == ["malformed"]
  expect_runs_dry(advice_when_short([bad]), [])
}

test "a truck that goes on waiting after its load is tipped doesn't count twice" {
  hopper = json.encode(Request.hopper(HopperReport { at: noon, kg: 23_000, tipped: ["A"] }))
  sent = [
    truck("B", noon + 10m),
    truck("A", noon - 60s, "true", at: noon - 10s),
    hopper,
    truck("A", noon - 60s, "true"),
    hopper,
  ]
  expect statuses(sent) == ["recorded", "recorded", "keeps_reserve", "tipped", "keeps_reserve"]

  given = advice_after(sent)
  expect given.m_per_min == 5.25 and given.on_site_kg == 23_000
  expect given.counted == ["B"] and given.excluded.is_empty()
}

test "the message names an overdue truck, until it reports that it's waiting" {
  hopper = hopper_request.replace("10000", "2000")
  sent = [truck("B", noon + 580s), truck("A", noon - 5s, at: noon - 20s)]
  given = advice_after(sent + [hopper])
  expect given.status == :runs_dry and given.m_per_min == 1 and given.empty_in_s == 300
  expect given.excluded == [Excluded { load: "A", reason: :overdue }]
  expect given.message
    == "Even at the slowest speed, 1.00 m/min, the hopper will be empty in 300 s, waiting for a "
      + "load. Load A is overdue. Ask its truck to report again."

  later = advice_after(sent + [truck("A", noon - 5s, "true"), hopper])
  expect later.status == :keeps_reserve and later.message == "Pave at 5.17 m/min."
}

test "of several overdue loads, the message names the last that was due, and then the first id" {
  late = [truck("A", noon - 60s), truck("D", noon - 5s), truck("C", noon - 5s)]
  given = advice_after([truck("B", noon + 580s)] + late + [hopper_request])
  expect given.status == :keeps_reserve
    and given.excluded.map(entry => entry.load) == ["A", "D", "C"]
  expect given.excluded.all(entry => entry.reason is :overdue)
  expect given.message == "Pave at 2.06 m/min. Load C is overdue. Ask its truck to report again."

  in_ascii = [truck("a", noon), truck("Z9", noon), truck("Z10", noon), truck("A", noon - 1ms)]
  expect advice_after(in_ascii + [hopper_request]).message.contains("Load Z10 is overdue.")
}

test "a late load that's stale or tipped isn't named as overdue" {
  stale = truck("A", noon - 5s, at: noon - 121s)
  hopper = json.encode(Request.hopper(HopperReport { at: noon, kg: 10_000, tipped: ["C"] }))
  expect advice_after([truck("B", noon + 580s), stale, truck("C", noon - 5s), hopper]).message
    == "Pave at 2.06 m/min."
}
