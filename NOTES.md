# Notes

## Open questions about the spec
None.

## Rules that must always hold
1. The advice is the best among the allowed speeds. Those are the crew's range up to the newest reading's limit, or just the slowest if the limit is under the range. A limit changes the reply only if the advice would be faster without it.
2. The advised speed is the fastest allowed one that keeps the reserve in the hopper until each usable load arrives, if any does. It has no help from a load that cools in the queue.
3. If every allowed speed would empty the hopper, the crew is told so, however late a truck is, and no allowed speed makes the mix last longer than the advised one.
4. A load never counts if its report is stale or its mix will arrive too cold.
5. The advice names each load that was left out, and says why.
6. No load counts twice, however often or late its datagrams come, and not once it's in the hopper.
7. A load is mix on site only if its newest report says that it's waiting.
8. With `tip_at_kg`, every counted load has one turn, no sooner than it arrives, and is still hot enough then.
9. After a delayed reading, the crew is told the soonest that a truck may have to tip.
10. Starting the cooling table again at a new report hides at most 1 degree of the loss that the earlier report foresaw.
11. An older report never replaces a newer one, from a truck or from the paver. Nor does an old hopper report take away a later load that has the same id.
12. No datagram stops the server.

## Other rules

### Reports
- A load or a hopper holds at most 100 tonnes, and temperatures run from 0 to 400 °C.
- A `waiting` or a `limit_m_per_min` with any value that README.md doesn't give, even `null`, is refused as `malformed`.
- A report dated more than 5 seconds ahead of the server is refused as `future_dated`.
- A report that differs from the held one but has the same `at` is refused as `conflict`. A `waiting` of `false` is the same as none. Hopper reports are compared only by `kg` and the limit as it was sent, so two limits under `min_m_per_min` can conflict, and so does a limit with none.
- A load is forgotten two hours after its newest report, and a report that old is refused as `too_old`.
- The server tracks up to 500 loads and remembers up to 10,000 tipped ones, each for 14 hours after it was last named. A report that would add more is refused as `full`. An id that's named twice counts once.
- A refused truck report changes nothing, and doesn't appear in the advice. The load's earlier report stands until it's stale, even if the refused one says that the mix is cold or the truck has left.
- A hopper report that's dated ahead, conflicts or doesn't fit changes nothing. If the newest reading is stale, the reply is `stale_reading`, but the tipped loads are still noted.
- An overdue report is recorded like any other, and replaces an older one, even one that said `waiting`.
- When clocks that were set back catch up, the reports from before are taken as fresh.

### Tipped loads
- A tipped load's id can be used again in reports dated over 12 hours after the newest hopper report that named it. Those times are each report's `at`, and not when its datagram came. So a truck that ignores `tipped` for 12 hours counts again.
- A tipped load appears in none of the advice's lists, and a truck's report on it is answered with `tipped`, even if it's dated ahead or too old.
- There's no message to cancel a load. It goes stale, or the paver can name it as tipped.

### The advice
- Advice always comes from the newest hopper reading, even in the reply to an older report, less what `max_m_per_min` would have laid since, whatever the limit.
- Rounding errs toward safety: speeds go down to 0.01 m/min, arrivals up to a whole second, and heat loss up to 0.1 degree. But whether a cooling table starts slowly is judged by its unrounded straight lines.
- Mix exactly at the minimum is usable, and a report exactly at the age limit is fresh. A hopper that reaches zero just as a truck arrives has run dry.
- A load with several faults gets the first of `stale`, `future_dated`, `overdue`, `past_cooling_table` and `too_cold`.
- Of overdue loads that were due at the same time, `message` names the first id in ASCII order.
- Tipping takes no time and the hopper has no capacity, so a counted truck that is waiting counts as mix in the hopper, reserve included. An empty hopper with a truck waiting can get `keeps_reserve`.
- The advice doesn't look past the last usable load. It can be top speed and `keeps_reserve` when only `empty_in_s` shows that the mix ends soon after.
- Without `tip_at_kg`, a load on its way is judged by its temperature on arrival, and a waiting one by its temperature now, so it counts in full until the moment that it's too cold.

### Plans, with `tip_at_kg`
- A plan starts from the newest reading, and its hopper never goes below empty. Turns fall on whole seconds from now, and may share one.
- A waiting truck is there from second 0, and any other from its arrival, rounded up. A load that turns cold during that rounding is `cools_in_queue`, even if nothing is ahead of it.
- A load is hot enough while the cooling table, counted from its report, reaches that far and leaves it at `min_celsius` or more. One whose report is dated ahead loses no heat until that time.
- A turn comes at the first second when the hopper holds `tip_at_kg` or less, and a truck that's there is hot enough. Of those trucks, the one whose last hot-enough second comes soonest tips, and a tie goes to the first id in ASCII order.
- A plan is judged by the mix on site just before each usable load arrives, even one that gets no turn. That's the reading and the trucks that are there and get a turn, less the allowance for the reading's age and all that the speed has laid. So the hopper itself can be under the reserve for the part of a second before a turn.
- The soonest tip is the first whole second at which a counted truck is there, and the reading, less its allowance for age and what the advised speed lays, is `tip_at_kg` or less. It names no truck, and the one that's there by then may not have the first turn.
