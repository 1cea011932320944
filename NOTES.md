# Notes

## Open questions about the spec
The figures are for job.example.json.
- **What if no usable load is on its way?** Read literally, every speed then keeps the reserve "until each usable load arrives", so the answer would be full speed toward an empty hopper. The server advises the slowest speed instead, and says when the mix runs out. It does so even with 60 tonnes waiting at the paver, which a higher speed would lay while it's hot.
- **Should the advice look past the last usable load?** It doesn't, as in the spec. With 4,100 kg in the hopper and a last 700 kg due in 30 s, it's top speed and `keeps_reserve`, and only `empty_in_s` shows that the mix lasts 71 s.
- **What if the slowest speed eats into the reserve, but doesn't empty the hopper?** The server advises the slowest speed, with a warning of its own.
- **How does a load stop being "on its way"?** The paver names the loads that it has taken in the same datagram as its hopper reading. A separate message could be lost or overtaken, and the load would count both in the hopper and on the road.
- **What about a truck that is late, or due after the cooling table ends?** Nothing says when or how hot it will arrive, so it's excluded, with its own reason.
- **Should time in the queue count as cooling?** The spec judges the mix as it arrives, and so does the server. A truck that is already waiting is judged by its temperature now. So one at 130.1 °C counts in full, and `keeps_reserve` becomes `runs_dry` 8 s later. The alternative is to judge each load when its turn to tip would come.
- **Is a waiting truck part of the reserve "in the hopper"?** The server takes it to be, so an empty hopper with a truck waiting can get `keeps_reserve`.
- **Should a refused report still be taken as a warning?** It isn't. If a truck's report of cold mix is refused, its earlier hot one counts until it's stale. If a hopper report is refused and the paver doesn't name its tipped loads again, they count both in the hopper and in their trucks.
- **Should the advice list a truck that reports on a tipped load?** It doesn't. So a truck that uses one id for every trip is left out for 12 hours, and only the truck is told. One that ignores `tipped` for 12 hours counts again.
- **What if every clock is set back?** The reports from before still rank as the newest. Set back by an hour, the server gives no advice for an hour, and then takes those reports as fresh. A restart clears it. Dropping them instead would bend rule 6.
- **Should reports outlast a restart?** Nothing is saved. So after one, a late copy of a hot report can count for a load that was since reported cold, until its truck reports again or the copy is stale.
- **Who may send?** The spec names no credentials, so anyone who can reach the port is believed. A stranger can also fill the server's tables, so that real reports are refused as `full`.

## Rules that must always hold
1. The advised speed is in the crew's range, and is the fastest that keeps the reserve in the hopper until each usable load arrives.
2. If even the slowest speed would empty the hopper, the crew is told so, however late a truck is.
3. A load never counts if its report is stale or its mix will arrive too cold.
4. The advice names each load that was left out, and says why.
5. No load counts twice, however often or late its datagrams come, and not once it's in the hopper.
6. An older report never replaces a newer one, from a truck or from the paver. Nor does an old hopper report take away a later load that has the same id.
7. No datagram stops the server.
8. A load is mix on site only if its newest report says that it's waiting.

## Other rules
- Rounding errs toward safety: speeds go down to 0.01 m/min, arrivals up to a whole second, and heat loss up to 0.1 degree.
- Mix exactly at the minimum is usable, and a report exactly at the age limit is fresh. A hopper that reaches zero just as a truck arrives has run dry.
- `waiting` is `true` or `false`, and any other value, even `null`, is refused as `malformed`.
- An overdue report is recorded like any other, and replaces an older one, even one that said `waiting`.
- A load with several faults gets the first of `stale`, `future_dated`, `overdue`, `past_cooling_table` and `too_cold`.
- Tipping takes no time and the hopper has no capacity, so a usable truck that is waiting counts as mix in the hopper, reserve included.
- Advice always comes from the newest hopper reading, less what the top speed would have laid since. If that reading is stale, the reply is `stale_reading`, though the tipped loads are still noted.
- A report dated more than 5 seconds ahead of the server is refused as `future_dated`. One that differs from the held report but has the same `at` is refused as `conflict`. That includes a difference in `waiting`, where `false` and leaving it out are the same. Hopper reports are compared by `kg` alone.
- A hopper report that's dated ahead, conflicts or doesn't fit changes nothing, so its tipped loads aren't noted.
- A refused truck report changes nothing, and doesn't appear in the advice. The load's earlier report stands until it's stale.
- A load is forgotten two hours after its newest report, and a report that old is refused as `too_old`.
- A tipped load appears in neither list of the advice. Its id can be used again in reports dated over 12 hours after the newest hopper report that named it. Those times are each report's `at`, and not when its datagram came.
- A truck's report on a tipped load is answered with `tipped`, even if it's dated ahead or too old.
- Ids are compared exactly, so tipping `t-17` leaves `T-17` counting.
- There's no message to cancel a load. It goes stale, or the paver can name it as tipped.
- The server tracks up to 500 loads and remembers up to 10,000 tipped ones, each for 14 hours after it was last named. A report that would add more is refused as `full`. An id that's named twice counts once.
- A load or a hopper holds at most 100 tonnes, and temperatures run from 0 to 400 °C.
