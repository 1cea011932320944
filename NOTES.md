# Notes

## Open questions about the spec
None.

## Rules that must always hold
1. The advised speed is in the crew's range, and is the fastest that keeps the reserve in the hopper until each usable load arrives, if any that the paver's limit allows does. It has no help from a load that cools in the queue.
2. If every speed that the limit allows would empty the hopper, the crew is told so, however late a truck is.
3. A load never counts if its report is stale or its mix will arrive too cold.
4. The advice names each load that was left out, and says why.
5. No load counts twice, however often or late its datagrams come, and not once it's in the hopper.
6. An older report never replaces a newer one, from a truck or from the paver. Nor does an old hopper report take away a later load that has the same id.
7. No datagram stops the server.
8. A load is mix on site only if its newest report says that it's waiting.
9. With `tip_at_kg`, every counted load has one turn, no sooner than it arrives, and is still hot enough then.
10. The advised speed is never above the newest reading's limit, unless it's the slowest in the range.
11. Where the advice without a limit would be at or under it, the reply is exactly that of a paver that sends no limit.
12. After a delayed reading, the crew is told the soonest that a truck may have to tip.
13. Starting the cooling table again at a new report hides at most 1 degree of the loss that the earlier report foresaw.
14. A limit gives the best advice among the speeds that it allows.
15. With `runs_dry`, no allowed speed makes the mix last longer.

## Other rules
- Rounding errs toward safety: speeds go down to 0.01 m/min, arrivals up to a whole second, and heat loss up to 0.1 degree.
- Mix exactly at the minimum is usable, and a report exactly at the age limit is fresh. A hopper that reaches zero just as a truck arrives has run dry.
- A cooling table is judged by its unrounded straight lines, and a stretch that loses exactly 1 degree more than the one from minute 0 is accepted.
- `waiting` is `true` or `false`, and any other value, even `null`, is refused as `malformed`.
- An overdue report is recorded like any other, and replaces an older one, even one that said `waiting`.
- Whenever a load is excluded as `overdue`, `message` names it and asks it to report again. Of several, it names only the one with the latest `arrival`, and a tie goes to the first id in ASCII order.
- A load with several faults gets the first of `stale`, `future_dated`, `overdue`, `past_cooling_table` and `too_cold`. Only a load with none of those can be `cools_in_queue`.
- Tipping takes no time and the hopper has no capacity, so a counted truck that is waiting counts as mix in the hopper, reserve included. An empty hopper with a truck waiting can get `keeps_reserve`.
- Without `tip_at_kg`, time in the queue isn't foreseen. A load on its way is judged by its temperature on arrival, and a waiting one by its temperature now, so it counts in full until the moment that it's too cold.
- Without `tip_at_kg`, and with no usable load on its way, the advice is the slowest speed, however much mix is waiting at the paver.
- With `tip_at_kg`, each speed in the range, in steps of 0.01, is judged by its own plan for the usable loads. Nothing of a plan is remembered for the next advice.
- A plan starts from the newest reading, with nothing off for its age, and its hopper never goes below empty. Turns fall on whole seconds from now, and may share one.
- The soonest tip is the first whole second at which a counted truck is there, and the reading, less its allowance for age and what the advised speed lays, is `tip_at_kg` or less. `message` gives it if the newest reading is at least 1 s old and it comes before the first turn. It names no truck, and the one that's there by then may not have the first turn.
- A turn comes at the first second when the hopper holds `tip_at_kg` or less, and a truck that's there is hot enough. Of those trucks, the one whose last hot-enough second comes soonest tips, and a tie goes to the first id in ASCII order.
- In a plan, a waiting truck is there from second 0, and any other from its arrival, rounded up. A load that turns cold during that rounding is `cools_in_queue`, even if nothing is ahead of it.
- A load is hot enough while the cooling table, counted from its report, reaches that far and leaves it at `min_celsius` or more. One whose report is dated ahead loses no heat until that time.
- A plan is judged by the mix on site just before each usable load arrives, even one that gets no turn. That's the reading and the trucks that are there and get a turn, less the allowance for the reading's age and all that the speed has laid. So the hopper itself can be under the reserve for the part of a second before a turn.
- `limit_m_per_min` is a number from 0.01 to 100 with up to two decimal places, and any other value, even `null`, is refused as `malformed`. A limit under `min_m_per_min` acts as `min_m_per_min`.
- For every `status`, the advice is chosen as if the range ended at the limit. `message` mentions the limit just when the advice without it would be faster than the limit allows, and gives that speed.
- The limit belongs to the reading. The newest reading's applies, also in the reply to an older report, and a newer report without one lifts it.
- The advice doesn't look past the last usable load. It can be top speed and `keeps_reserve` when only `empty_in_s` shows that the mix ends soon after.
- Advice always comes from the newest hopper reading, less what `max_m_per_min` would have laid since, whatever the limit. If that reading is stale, the reply is `stale_reading`, though the tipped loads are still noted.
- A report dated more than 5 seconds ahead of the server is refused as `future_dated`. One that differs from the held report but has the same `at` is refused as `conflict`. That includes a difference in `waiting`, where `false` and leaving it out are the same. Hopper reports are compared by `kg` and the limit as it was sent, so two limits under `min_m_per_min` can conflict, and so does a limit with none.
- A hopper report that's dated ahead, conflicts or doesn't fit changes nothing, so its tipped loads aren't noted.
- A refused truck report changes nothing, and doesn't appear in the advice. The load's earlier report stands until it's stale, even if the refused one says that the mix is cold or the truck has left.
- A load is forgotten two hours after its newest report, and a report that old is refused as `too_old`.
- A tipped load appears in none of the advice's lists. Its id can be used again in reports dated over 12 hours after the newest hopper report that named it. Those times are each report's `at`, and not when its datagram came. So a truck that ignores `tipped` for 12 hours counts again.
- A truck's report on a tipped load is answered with `tipped`, even if it's dated ahead or too old.
- Ids are compared exactly, so tipping `t-17` leaves `T-17` counting.
- There's no message to cancel a load. It goes stale, or the paver can name it as tipped.
- The server tracks up to 500 loads and remembers up to 10,000 tipped ones, each for 14 hours after it was last named. A report that would add more is refused as `full`. An id that's named twice counts once.
- If every clock is set back, the reports from before still rank as the newest. There's no advice until the clocks catch up with the hopper's reading, and those reports are then taken as fresh.
- A load or a hopper holds at most 100 tonnes, and temperatures run from 0 to 400 °C.
