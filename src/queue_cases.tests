// Whole requests and replies, on the example job with a `tip_at_kg` of 4000.
import ./load { Celsius, Report }
import ./requests { figures, hopper, loads_in, message, reply_to }
import ./samples { due, job, noon, planned_job, waiting }

fn all_waiting(ids: Str, celsius: Celsius) -> List<Report> {
  ids.words().map(id => waiting(id, celsius))
}

test "the cooler truck tips first, and the reading's age lowers the speed" {
  loads = [waiting("A", 150), waiting("B", 140), due("C", 150, 1200s)]
  reply = reply_to(planned_job(), loads)
  expect figures(reply) == "keeps_reserve 6.00 1750 50000"
  expect loads_in(reply) == "(B, 150, 138.0) (A, 650, 141.5) (C, 1200, 137.0)"

  aged = reply_to(planned_job(), loads, [hopper(at: noon - 30s)])
  expect figures(aged) == "keeps_reserve 5.75 1773 48000"
  expect loads_in(aged) == "(B, 157, 137.9) (A, 679, 141.3) (C, 1200, 137.0)"
}

test "loads that cool in the queue don't hide that the hopper will run dry" {
  loads = all_waiting("A B C D E", 133) + [due("F", 160, 1800s)]
  reply = reply_to(planned_job(), loads)
  expect figures(reply) == "runs_dry 1.00 1500 10000"
  expect loads_in(reply)
    == "(F, 1800, 142.0) A:cools_in_queue B:cools_in_queue C:cools_in_queue D:cools_in_queue "
      + "E:cools_in_queue"

  unplanned = reply_to(job(), loads)
  expect figures(unplanned) == "keeps_reserve 9.00 2166 110000"
  expect unplanned.ends_with(`"counted":["A","B","C","D","E","F"],"excluded":[]}`)
}

test "with nothing on the road, the speed is just enough to save the waiting loads" {
  reply = reply_to(planned_job(), all_waiting("A B C D E", 150))
  expect figures(reply) == "no_load_coming 6.33 2606 110000"
  expect loads_in(reply)
    == "(A, 143, 148.0) (B, 617, 141.8) (C, 1091, 137.9) (D, 1564, 133.9) (E, 2038, 130.0)"
}

test "the cooling table's end can set the speed" {
  reply = reply_to(planned_job(), all_waiting("A B C", 170))
  expect figures(reply) == "no_load_coming 1.92 5468 70000"
  expect loads_in(reply) == "(A, 469, 163.7) (B, 2032, 150.0) (C, 3594, 137.0)"
}

test "a load that no speed can save leaves the queue empty, and the other reasons come first" {
  (celsius, reason) = each((Celsius(130.1), "cools_in_queue"), (Celsius(129.9), "too_cold"))
  reply = reply_to(planned_job(), [waiting("A", celsius)])
  expect figures(reply) == "no_load_coming 1.00 1500 10000"
  expect reply.contains(`"queue":[]`) and loads_in(reply) == "A:{reason}"
}

test "the advice can be faster than a speed that would run dry" {
  (due_in, expected, loads) = each(
    (2400s, "keeps_reserve 1.75 4285 30000", "(A, 515, 131.1) (B, 2400, 137.0)"),
    (2880s, "below_reserve 1.50 5000 30000", "(A, 600, 130.0) (B, 2880, 133.0)"),
    (3000s, "runs_dry 1.50 3000 30000", "(A, 600, 130.0) (B, 3000, 132.0)"),
    (3100s, "runs_dry 1.50 3000 30000", "(A, 600, 130.0) (B, 3100, 131.1)"),
  )
  reply = reply_to(planned_job(), [waiting("A", 138), due("B", 160, due_in)])
  expect figures(reply) == expected and loads_in(reply) == loads
}

test "if every speed is empty as soon as any other, the advice is the slowest" {
  expect figures(reply_to(planned_job(), [due("B", 160, 600s)], [hopper(0)])) == "runs_dry 1.00 0 0"

  // A tips from 1.50 m/min, but only makes up for the faster speed.
  small = Report { ..waiting("A", 138), kg: each(5000, 5009) }
  expect figures(reply_to(planned_job(), [small, due("B", 160, 3100s)]))
    == "runs_dry 1.00 1500 10000"
  expect figures(reply_to(planned_job(), [Report { ..small, kg: 5010 }, due("B", 160, 3100s)]))
    == "runs_dry 1.50 1501 15010"
}

test "a load from the road goes ahead of a hotter one, if it lasts until there's room" {
  reply = reply_to(planned_job(), [waiting("A", 150), due("B", 134, 120s)], [hopper(24_000)])
  expect figures(reply) == "keeps_reserve 10.00 960 44000"
  expect loads_in(reply) == "(B, 300, 130.0) (A, 600, 142.0)"

  cooler = reply_to(planned_job(), [waiting("A", 150), due("B", 133.9, 120s)], [hopper(24_000)])
  expect figures(cooler) == "keeps_reserve 10.00 660 44000"
  expect loads_in(cooler) == "(A, 300, 146.0) B:cools_in_queue"
}

test "turns may share a second, and a tipped load is in none of the lists" {
  loads = [waiting("a", 150), Report { ..waiting("B", 150), kg: 3000 }, due("C", 150, 600s)]
  reply = reply_to(planned_job(), loads, [hopper(1000)])
  expect figures(reply) == "keeps_reserve 5.50 1200 24000"
  expect loads_in(reply) == "(B, 0, 150.0) (a, 0, 150.0) (C, 600, 142.0)"

  later = reply_to(planned_job(), loads, [hopper(1000), hopper(4000, noon + 1s, ["B"])])
  expect figures(later) == figures(reply)
  expect loads_in(later) == "(a, 0, 150.0) (C, 600, 142.0)"
}

test "the plan goes on from an empty hopper" {
  reply = reply_to(planned_job(), [due("A", 150, 600s), due("B", 160, 660s)], [hopper(3000)])
  expect figures(reply) == "runs_dry 1.00 450 3000"
  expect loads_in(reply) == "(A, 600, 142.0) (B, 3000, 132.0)"
}

test "a load that cools in one advice's queue can count in the next" {
  loads = [waiting("A", 130.1)]
  expect loads_in(reply_to(planned_job(), loads, [hopper(), hopper(4000, noon + 1s)]))
    == "(A, 0, 130.1)"
}

fn message_for(loads: [Report]) -> Text { message(reply_to(planned_job(), loads)) }

test "the message names the next load to tip, and says how many cool in the queue" {
  expect message_for([waiting("A", 150), waiting("B", 140), due("C", 150, 1200s)])
    == "Pave at 6.00 m/min. Tip B next, in 150 s."
  expect message_for(all_waiting("A B C D E", 133) + [waiting("G", 100), due("F", 160, 1800s)])
    == "Even at the slowest speed, 1.00 m/min, the hopper will be empty in 1500 s, waiting for a "
      + "load. Tip F next, in 1800 s. At this speed, 5 loads will cool in the queue."
  expect message_for([waiting("A", 130.1)])
    == "No usable load is on its way. Even at the slowest speed, 1.00 m/min, the hopper will be "
      + "empty in 1500 s. At this speed, 1 load will cool in the queue."
}

test "a warning calls a speed the slowest only if it is" {
  expect message_for([due("B", 160, 1300s)])
    == "Even at the slowest speed, 1.00 m/min, the hopper will be below its reserve. "
      + "Tip B next, in 1300 s."
  expect message_for([waiting("A", 138), due("B", 160, 2880s)])
    == "At 1.50 m/min, the hopper will be below its reserve. Going slower would empty it. "
      + "Tip A next, in 600 s."
  expect message_for([waiting("A", 138), due("B", 160, 3100s)])
    == "At 1.50 m/min, the hopper will be empty in 3000 s, waiting for a load. "
      + "Going slower would empty it sooner. Tip A next, in 600 s."
  expect message_for(all_waiting("A B C D E", 150))
    == "No usable load is on its way. At 6.33 m/min, the hopper will be empty in 2606 s. "
      + "Tip A next, in 143 s."
}

fn reply_after_delay(loads: [Report], age: Duration) -> Text {
  reply_to(planned_job(), loads, [hopper(at: noon - age)])
}

test "after a delayed reading, the message gives the soonest tip as well as the first turn" {
  loads = all_waiting("A B", 150) + [due("C", 150, 600s)]
  (age, on_site_kg, soonest) =
    each((70s, 45_333, "in 20 s"), (100s, 43_333, "now"), (1s, 49_933, "in 89 s"))
  reply = reply_after_delay(loads, age)
  expect figures(reply).starts_with("keeps_reserve 10.00 ")
  expect figures(reply).ends_with(" {on_site_kg}")
  expect loads_in(reply) == "(A, 90, 148.8) (B, 390, 144.8) (C, 690, 141.2)"
  expect message(reply)
    == "Pave at 10.00 m/min. Tip A next, in 90 s. The hopper reading is delayed, so the soonest "
      + "tip is {soonest}. Tip as soon as there's room."
}

test "a reading that's under a second old gets no soonest tip" {
  loads = all_waiting("A B", 150) + [due("C", 150, 600s)]
  expect message(reply_after_delay(loads, each(500ms, 1s - 1us, -5s)))
    == "Pave at 10.00 m/min. Tip A next, in 90 s."
}

test "the soonest tip waits for a counted truck, and is left out if it's the first turn" {
  expect message(reply_after_delay([due("A", 150, 70s), due("B", 150, 400s)], 30s))
    == "Pave at 9.75 m/min. Tip A next, in 93 s. The hopper reading is delayed, so the soonest "
      + "tip is in 70 s. Tip as soon as there's room."
  expect message(reply_after_delay([due("A", 150, 600s)], 30s))
    == "Pave at 1.50 m/min. Tip A next, in 600 s."
  expect message(reply_after_delay([due("A", 150, 600s), waiting("B", 130.1)], 30s))
    == "Pave at 1.50 m/min. Tip A next, in 600 s. At this speed, 1 load will cool in the queue."
}

test "the soonest tip can come before the truck with the first turn is there" {
  reply = reply_after_delay([waiting("A", 150), due("B", 140, 80s), due("C", 150, 600s)], 30s)
  expect figures(reply) == "keeps_reserve 10.00 1020 28000"
  expect loads_in(reply) == "(B, 90, 138.8) (A, 390, 144.8) (C, 690, 141.2)"
  expect message(reply)
    == "Pave at 10.00 m/min. Tip B next, in 90 s. The hopper reading is delayed, so the soonest "
      + "tip is in 60 s. Tip as soon as there's room."
}

test "a reading that was overtaken gets the newer one's turns and soonest tip" {
  loads = all_waiting("A B", 150) + [due("C", 150, 600s)]
  newer = hopper(at: noon - 10s)
  reply = reply_to(planned_job(), loads, [newer])
  expect figures(reply) == "keeps_reserve 10.00 1039 49333"
  expect message(reply)
    == "Pave at 10.00 m/min. Tip A next, in 90 s. The hopper reading is delayed, so the soonest "
      + "tip is in 80 s. Tip as soon as there's room."
  expect reply_to(planned_job(), loads, [newer, hopper(3000, noon - 70s)]) == reply
}
