// Whole requests and replies on the example job, with trucks that are waiting or overdue.
import json
import ./load { Celsius, LoadId, Report }
import ./requests {
  counted, excluded, figures, hopper, message, reply_to, status, statuses, truck, with_field,
}
import ./samples { due, job, noon, planned_job, waiting }

// The advice after these datagrams, with B ten minutes away and too little in the hopper to last.
fn advice_when_short(datagrams: [Text]) -> Text {
  reply_to(job(), [due("B", 150, 10m)], datagrams + [hopper(3000)])
}

fn expect_runs_dry(reply: Str, left_out: [Text]) {
  expect figures(reply) == "runs_dry 1.00 450 3000"
  expect counted(reply) == ["B"] and excluded(reply) == left_out
}

// A report whose arrival was this long before noon.
fn late(load: LoadId, late_by: Duration) -> Report { due(load, 150, -late_by) }

test "a truck that's due, and doesn't say that it's waiting, is overdue" {
  report = Report { ..samples.report("A"), arrival: each(noon - 60s, noon, Moment.from_seconds(0)) }
  sent = [with_field(truck(report), "waiting", each(none, "false"))]
  expect statuses(job(), sent) == ["recorded"]
  expect_runs_dry(advice_when_short(sent), ["A:overdue"])
}

test "a truck that's due by its own clock is overdue, though the server's is behind" {
  report = Report { ..due("A", 150, each(2s, 3s)), at: noon + 3s }
  expect_runs_dry(advice_when_short([truck(report)]), ["A:overdue"])
}

test "a waiting truck is mix on site, whatever its arrival" {
  (arrival, celsius) =
    each((noon - 60s, Celsius(150)), (noon + 300s, Celsius(131)), (noon + 3h, Celsius(131)))
  reply = advice_when_short([truck(Report { ..waiting("A", celsius), arrival })])
  expect figures(reply) == "keeps_reserve 5.25 1228 23000"
  expect counted(reply) == ["B", "A"] and excluded(reply).is_empty()
}

test "a waiting truck doesn't count if it's cold or its report is stale" {
  here = Report { ..waiting("A", 150), arrival: noon + each(300s, 3h) }
  expect_runs_dry(advice_when_short([truck(Report { ..here, celsius: 129.9 })]), ["A:too_cold"])
  expect_runs_dry(advice_when_short([truck(Report { ..here, at: noon - 121s })]), ["A:stale"])
}

test "a waiting truck that's sent back to the road stops counting as on site" {
  was_here = truck(Report { ..late("A", 60s), at: noon - 10s, waiting: true })
  sent = [was_here, truck(due("A", 150, 300s)), was_here]
  expect statuses(job(), sent) == ["recorded", "recorded", "superseded"]

  reply = advice_when_short(sent)
  expect figures(reply) == "below_reserve 1.00 6450 3000"
  expect counted(reply) == ["B", "A"] and excluded(reply).is_empty()
}

test "the newest report decides between overdue and waiting, in both directions" {
  overdue = late("A", 60s)
  here = Report { ..overdue, waiting: true }
  was_overdue = truck(Report { ..overdue, at: noon - 10s })
  expect figures(advice_when_short([was_overdue, truck(here), was_overdue]))
    == "keeps_reserve 5.25 1228 23000"

  was_here = truck(Report { ..here, at: noon - 10s })
  expect_runs_dry(advice_when_short([was_here, truck(overdue), was_here]), ["A:overdue"])
}

test "reports of the same time conflict if only one is waiting, and false is as good as nothing" {
  plain = truck(late("A", 60s))
  sent = [plain, with_field(plain, "waiting", "false"), with_field(plain, "waiting", "true")]
  expect statuses(job(), sent) == ["recorded", "duplicate", "conflict"]
  expect_runs_dry(advice_when_short(sent), ["A:overdue"])
}

test "`waiting` is true or false, and doesn't stand in for a valid arrival" {
  plain = truck(due("A", 150, 0s))
  here = with_field(plain, "waiting", "true")
  bad = each(
    with_field(plain, "waiting", `"yes"`),
    with_field(plain, "waiting", `"true"`),
    with_field(plain, "waiting", "1"),
    with_field(plain, "waiting", "null"),
    here.replace(",\"arrival\":{json.encode(noon)}", ""),
    here.replace("\"arrival\":{json.encode(noon)}", `"arrival":"here"`),
  )
  expect statuses(job(), [bad]) == ["malformed"]
  expect_runs_dry(advice_when_short([bad]), [])
}

test "a truck that goes on waiting after its load is tipped doesn't count twice" {
  here = Report { ..late("A", 60s), waiting: true }
  paver = hopper(23_000, tipped: ["A"])
  sent = [
    truck(due("B", 150, 10m)),
    truck(Report { ..here, at: noon - 10s }),
    paver,
    truck(here),
    paver,
  ]
  expect statuses(job(), sent)
    == ["recorded", "recorded", "keeps_reserve", "tipped", "keeps_reserve"]

  reply = reply_to(job(), [], sent)
  expect figures(reply) == "keeps_reserve 5.25 1228 23000"
  expect counted(reply) == ["B"] and excluded(reply).is_empty()
}

test "the message names an overdue truck, until it reports that it's waiting" {
  loads = [due("B", 150, 580s), Report { ..late("A", 5s), at: noon - 20s }]
  reply = reply_to(job(), loads, [hopper(2000)])
  expect figures(reply) == "runs_dry 1.00 300 2000" and excluded(reply) == ["A:overdue"]
  expect message(reply)
    == "Even at the slowest speed, 1.00 m/min, the hopper will be empty in 300 s, waiting for a "
      + "load. Load A is overdue. Ask its truck to report again."

  later = reply_to(job(), loads, [truck(Report { ..late("A", 5s), waiting: true }), hopper(2000)])
  expect status(later) == "keeps_reserve" and message(later) == "Pave at 5.17 m/min."
}

test "of several overdue loads, the message names the last that was due, and then the first id" {
  reply = reply_to(job(), [due("B", 150, 580s), late("A", 60s), late("D", 5s), late("C", 5s)])
  expect status(reply) == "keeps_reserve"
  expect excluded(reply) == ["A:overdue", "D:overdue", "C:overdue"]
  expect message(reply) == "Pave at 2.06 m/min. Load C is overdue. Ask its truck to report again."

  in_ascii = [late("a", 0s), late("Z9", 0s), late("Z10", 0s), late("A", 1ms)]
  expect message(reply_to(job(), in_ascii)).contains("Load Z10 is overdue.")
}

test "a late load that's stale or tipped isn't named as overdue" {
  loads = [due("B", 150, 580s), Report { ..late("A", 5s), at: noon - 121s }, late("C", 5s)]
  expect message(reply_to(job(), loads, [hopper(tipped: ["C"])])) == "Pave at 2.06 m/min."
}

test "if the only load is overdue, none is coming, and the message names it" {
  reply = reply_to(each(job(), planned_job()), [late("A", 5s)])
  expect figures(reply) == "no_load_coming 1.00 1500 10000"
  expect message(reply)
    == "No usable load is on its way. Even at the slowest speed, 1.00 m/min, the hopper will be "
      + "empty in 1500 s. Load A is overdue. Ask its truck to report again."
}
