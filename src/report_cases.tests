// Whole requests and replies on the example job, with reports that are late, repeated or stale, and
// loads that have been tipped.
import ./load { Report }
import ./requests { counted, excluded, figures, hopper, message, reply_to, truck }
import ./samples { due, job, noon, waiting }

test "a hopper report that was overtaken is answered from the newer one" {
  older = hopper(15_000, noon - 1s)
  expect figures(reply_to(job(), [due("A", 150.5, 10m)], [hopper(), older]))
    == "keeps_reserve 2.00 2250 10000"
}

test "a stale hopper report gets no advice, but its tipped loads stop counting" {
  stale = hopper(25_000, noon - 121s, ["A"])
  expect reply_to(job(), [], [stale])
    == `{"type":"refused","reason":"stale_reading",`
      + `"message":"The newest hopper reading is too old to advise on. Check the clocks."}`

  reply = reply_to(job(), [due("A", 150.5, 10m)], [stale, hopper()])
  expect counted(reply).is_empty() and excluded(reply).is_empty()
}

// A is tipped, B is held up, C turns out to be cold, and D goes quiet.
fn story() -> List<Text> {
  earlier = noon - 30s
  [
    truck(Report { ..samples.report("A", earlier), arrival: earlier, waiting: true }),
    truck(Report { ..samples.report("B", earlier), arrival: noon + 1m }),
    truck(samples.report("C", earlier)),
    truck(samples.report("D", noon - 5m)),
    hopper(3000, earlier),
    hopper(22_500, noon - 10s, tipped: ["A"]),
    truck(samples.report("B")),
    truck(Report { ..samples.report("C"), celsius: 131 }),
    hopper(22_000, noon),
  ]
}

test "however datagrams are repeated and reordered, the advice ends up the same" (picks: [u8]) {
  sent = story()
  shuffled = picks.map(pick => sent[Int(pick) % sent.size])
  missed = sent.filter(datagram => not shuffled.has(datagram))
  reply = reply_to(job(), [], shuffled + missed + [sent[4]])
  expect figures(reply) == "keeps_reserve 5.00 1260 22000" and counted(reply) == ["B"]
  expect excluded(reply).sorted() == ["C:too_cold", "D:stale"]
}

test "a wrong id in `tipped` leaves a load counting twice, until the report is corrected" {
  loads = [waiting("T-17", 150), due("B", 150, 1200s)]
  wrong = hopper(24_000, tipped: ["t-17"])
  doubled = reply_to(job(), loads, [wrong])
  expect figures(doubled) == "keeps_reserve 5.25 1828 44000" and counted(doubled) == ["T-17", "B"]

  corrected = reply_to(job(), loads, [wrong, hopper(24_000, tipped: ["T-17"])])
  expect figures(corrected) == "keeps_reserve 2.75 2400 24000" and counted(corrected) == ["B"]
}

test "a load that goes stale can raise the speed, with nothing in the message" {
  (near, far) = (due("A", 150, 300s), due("B", 165, 3280s))
  expect figures(reply_to(job(), [near, Report { ..far, at: noon - 119s }]))
    == "keeps_reserve 1.28 5859 10000"

  reply = reply_to(job(), [near, Report { ..far, at: noon - 121s }])
  expect figures(reply) == "keeps_reserve 4.00 1125 10000" and excluded(reply) == ["B:stale"]
  expect message(reply) == "Pave at 4.00 m/min."
}
