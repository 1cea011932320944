// Whole requests and replies on the example job, from a paver that may send a limit.
import ./load { Report }
import ./requests { figures, hopper, loads_in, message, replies, reply_to, truck, with_field }
import ./samples { due, job, noon, planned_job, waiting }

test "a bad limit is refused, and its report's tipped load still counts" {
  bad = each("0", "-1", "100.01", "3.005", `"3"`, "null", "true", "[3]")
  sent = [truck(due("A", 150, 300s)), hopper(tipped: ["A"], limit: bad), hopper()]
  found = replies(job(), sent)
  expect found.map(reply => figures(reply))
    == ["recorded", "malformed", "keeps_reserve 4.00 1125 10000"]
  expect found[1].contains("limit_m_per_min") and found[2].contains(`"counted":["A"]`)
}

test "a truck can't send a limit" {
  sent = with_field(truck(due("A", 150, 300s)), "limit_m_per_min", "3")
  expect figures(reply_to(job(), [], [sent])) == "malformed"
}

test "reports of the same time conflict unless they have the same limit" {
  (first, second, expected) = each(
    (hopper(limit: "3"), hopper(limit: "2"), "conflict"),
    (hopper(limit: "3"), hopper(), "conflict"),
    (hopper(), hopper(limit: "100"), "conflict"),
    (hopper(limit: "0.01"), hopper(limit: "0.5"), "conflict"),
    (hopper(limit: "3"), hopper(limit: "3.00"), "no_load_coming 1.00 1500 10000"),
  )
  found = replies(job(), [first, second, first]).map(reply => figures(reply))
  expect found == ["no_load_coming 1.00 1500 10000", expected, "no_load_coming 1.00 1500 10000"]
}

test "a limit that the advice doesn't pass changes nothing" {
  loads = [due("A", 150, 300s)]
  unlimited = reply_to(job(), loads)
  expect figures(unlimited) == "keeps_reserve 4.00 1125 10000"
  expect message(unlimited) == "Pave at 4.00 m/min."
  expect reply_to(job(), loads, [hopper(limit: each("4", "5", "100"))]) == unlimited
}

test "faster advice is held to the limit, though not below the range" {
  (limit, speed, empty_in_s) =
    each(("3", "3.00", 1500), ("3.99", "3.99", 1127), ("0.5", "1.00", 4500), ("0.01", "1.00", 4500))
  reply = reply_to(job(), [due("A", 150, 300s)], [hopper(limit: limit)])
  expect figures(reply) == "keeps_reserve {speed} {empty_in_s} 10000"
  expect message(reply)
    == "Pave at {speed} m/min. The limit set the speed. Without it, the advice would be 4.00 m/min."
}

test "the allowance for a reading's age goes by the top speed, and not by the limit" {
  reply = reply_to(job(), [due("A", 150, 300s)], [hopper(at: noon - 30s, limit: "2")])
  expect figures(reply) == "keeps_reserve 2.00 2100 8000"
}

test "the newest reading's limit applies, until a newer reading lifts it" {
  sent = [
    truck(due("A", 150, 300s)),
    hopper(limit: "3"),
    hopper(limit: "3"),
    hopper(at: noon - 1s, limit: "2"),
    hopper(at: noon - 1s),
    hopper(limit: "2"),
    hopper(),
    hopper(at: noon + 1s),
    hopper(limit: "3"),
  ]
  held = "keeps_reserve 3.00 1500 10000"
  lifted = "keeps_reserve 4.00 1125 10000"
  expect replies(job(), sent).map(reply => figures(reply))
    == ["recorded", held, held, held, held, "conflict", "conflict", lifted, lifted]
}

test "a warning at the slowest speed is just as it is with no limit" {
  (kg, expected) = each((5000, "below_reserve 1.00 3750 5000"), (3000, "runs_dry 1.00 450 3000"))
  loads = [due("A", 150, 600s)]
  reply = reply_to(job(), loads, [hopper(kg, limit: each("3", "0.5"))])
  expect figures(reply) == expected and reply == reply_to(job(), loads, [hopper(kg)])
}

fn planned_reply(loads: [Report], limit: Str?) -> Text {
  reply_to(planned_job(), loads, [hopper(limit: limit)])
}

test "the queue is planned at the limit" {
  loads = [waiting("A", 150), waiting("B", 140), due("C", 150, 1200s)]
  reply = planned_reply(loads, "5")
  expect figures(reply) == "keeps_reserve 5.00 2100 50000"
  expect loads_in(reply) == "(B, 180, 137.6) (A, 780, 140.5) (C, 1380, 135.5)"
  expect message(reply)
    == "Pave at 5.00 m/min. The limit set the speed. Without it, the advice would be 6.00 m/min. "
      + "Tip B next, in 180 s."
  expect planned_reply(loads, each("6", "100")) == planned_reply(loads, none)
}

test "with nothing on the road, a limit doesn't use up the mix for a load that's lost anyway" {
  reply = planned_reply([waiting("A", 132)], "5")
  expect figures(reply) == "no_load_coming 1.00 1500 10000"
  expect loads_in(reply) == "A:cools_in_queue"
  expect message(reply)
    == "No usable load is on its way. Even at the slowest speed, 1.00 m/min, the hopper will be "
      + "empty in 1500 s. The limit set the speed, and going right up to it wouldn't make the mix "
      + "last longer. Without it, the advice would be 6.00 m/min. "
      + "At this speed, 1 load will cool in the queue."
}

test "with nothing on the road, the speed is just enough for the loads that the limit can save" {
  reply = planned_reply("A B C D E".words().map(id => waiting(id, 150)), "5")
  expect figures(reply) == "no_load_coming 4.86 2777 90000"
  expect loads_in(reply)
    == "(A, 186, 147.5) (B, 803, 140.3) (C, 1420, 135.1) (D, 2038, 130.0) E:cools_in_queue"
  expect message(reply).contains("The limit set the speed")
}

// A gets no turn below 1.50 m/min, and the hopper alone then has to last until B comes.
fn reply_with_cooling_load(due_in: Duration, limit: Str) -> Text {
  planned_reply([waiting("A", 138), due("B", 160, due_in)], limit)
}

test "the crew is warned if a load that cools at the limit leaves them short" {
  (due_in, limit, expected) = each(
    (2400s, "1.5", "keeps_reserve 1.50 5000 30000"),
    (2400s, "1.49", "runs_dry 1.00 1500 10000"),
    (2400s, "1.2", "runs_dry 1.00 1500 10000"),
    (2400s, "0.5", "runs_dry 1.00 1500 10000"),
    (2880s, "1.6", "below_reserve 1.50 5000 30000"),
    (2880s, "1.2", "runs_dry 1.00 1500 10000"),
    (1300s, "1.15", "below_reserve 1.00 4500 10000"),
  )
  expect figures(reply_with_cooling_load(due_in, limit)) == expected
}

test "runs_dry comes with the longest-lasting speed that the limit allows" {
  expect reply_with_cooling_load(3100s, each("1.5", "2"))
    == planned_reply([waiting("A", 138), due("B", 160, 3100s)], none)

  reply = reply_with_cooling_load(3100s, "1.2")
  expect figures(reply) == "runs_dry 1.00 1500 10000"
  expect loads_in(reply) == "(B, 3100, 131.1) A:cools_in_queue"
  expect message(reply).contains("The limit set the speed")
  expect message(reply).contains("Without it, the advice would be 1.50 m/min.")
}

test "a slower speed is advised if it has a better status than the limit" {
  (due_in, limit, expected) = each(
    (1000s, "1.2", "keeps_reserve 1.20 3750 10000"),
    (1000s, "1.21", "keeps_reserve 1.20 3750 10000"),
    (1200s, "1.4", "keeps_reserve 1.00 4500 10000"),
    (1300s, "1.16", "below_reserve 1.00 4500 10000"),
  )
  reply = reply_with_cooling_load(due_in, limit)
  expect figures(reply) == expected and loads_in(reply).ends_with("A:cools_in_queue")
}

test "the message says what the limit costs, and doesn't warn against a slower speed that's safe" {
  expect message(reply_with_cooling_load(1000s, "1.4"))
    == "Pave at 1.20 m/min. The limit set the speed, and going right up to it would leave too "
      + "little mix. Without it, the advice would be 4.20 m/min. Tip B next, in 1000 s. "
      + "At this speed, 1 load will cool in the queue."
  expect message(reply_with_cooling_load(1300s, "1.1"))
    == "Even at the slowest speed, 1.00 m/min, the hopper will be below its reserve. The limit set "
      + "the speed, and going right up to it would leave too little mix. Without it, "
      + "the advice would be 3.23 m/min. Tip B next, in 1300 s. "
      + "At this speed, 1 load will cool in the queue."
}

test "the message gives the limit, then the queue, and then the overdue load" {
  loads = [waiting("A", 150), waiting("B", 131), due("C", 150, 600s), due("D", 150, -5s)]
  reply = reply_to(planned_job(), loads, [hopper(at: noon - 30s, limit: "5")])
  expect figures(reply) == "keeps_reserve 5.00 1440 28000"
  expect loads_in(reply) == "(A, 180, 147.6) (C, 780, 140.5) D:overdue B:cools_in_queue"
  expect message(reply)
    == "Pave at 5.00 m/min. The limit set the speed. Without it, the advice would be 6.50 m/min. "
      + "Tip A next, in 180 s. The hopper reading is delayed, so the soonest tip is in 120 s. "
      + "Tip as soon as there's room. At this speed, 1 load will cool in the queue. "
      + "Load D is overdue. Ask its truck to report again."
}
