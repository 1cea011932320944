# Reviews

## 2027-01-06, of d65dc0d: no bug found

Tried on the built server:
- About 41,000 advices on 3,400 random jobs, with and without `tip_at_kg` and a limit, and with repeated, reordered and tipped reports. Each matched a separate model, written for this review, in its status, speed, figures, lists and queue, and in whether `message` mentions the limit.
- Odd numbers, times, ids and JSON, datagrams of 0 to 65,507 bytes, 30,000 damaged requests, and configs that were misspelled or cut short.
- Eight senders at once, senders that had gone, a stranger, a restart, and a second server on the same port.
- 500 loads with the widest speed range. The worst advice took 0.3 s and 56 KB.

Setting the clock back wasn't tried.

### For the owner to decide
Each of these follows a ticket or NOTES.md, but could hurt a crew. They use the example job, a hopper of 10,000 kg, and loads of 20,000 kg at 150 °C, unless they say otherwise. The first four have `tip_at_kg` 4000.

1. **After a delayed reading, a turn can be planned for after the hopper is empty.** A and B wait, C is due in 600 s, and the reading is 70 s old. The advice is `keeps_reserve`: "Pave at 10.00 m/min. Tip A next, in 90 s." A paver that has been doing that speed is empty in 80 s, and nothing warns it. The queue's ticket asks for plans to ignore the reading's age, but NOTES.md says only that the hopper can be under the reserve for part of a second. Should the turns allow for the age, or `message` warn of it?
2. **With no load coming, the limit can use up the mix sooner for no gain.** A waits at 132 °C, so the advice is 6.05 m/min, to tip it in time. With a limit of 5, it's 5.00 m/min: A is lost anyway, and the hopper is empty in 299 s. At 1.00 m/min it would last 1,499 s. Should it be the slowest allowed speed that tips as much as the limit does?
3. **`runs_dry` doesn't come with the speed that lasts longest.** A waits at 138 °C, and B, at 160 °C, is due in 3,100 s. The advice is "Even at the slowest speed, 1.00 m/min, the hopper will be empty in 1499 s", and A is lost. At 1.51 m/min, A tips and the mix lasts 2,980 s. With B due in 2,400 s and a limit of 1.2, the advice is 1.20 m/min and 1,249 s, where the slowest lasts 1,499 s. That is the second open question in NOTES.md.
4. **A limit can bring a speed well under it, or a warning,** though the ticket says to give the limit, and that it isn't a warning. A waits at 133 °C, and B, at 160 °C, is due in 900 s. The advice is 4.66 m/min, and with a limit of 3 it's 1.33, since 3.00 would lose A and run dry. This looks the safer choice. It's the first open question in NOTES.md.

The owner has already settled the rest. They're still so:

5. **A tipped load can count twice if the paver names it only once.** A waits, and B is due in 1,200 s. The report that names A is refused, for a limit of 2.505, or the server restarts and A's truck reports again. A hopper of 24,000 kg then gets 5.24 m/min, and not 2.74.
6. **A refused truck report leaves the earlier one counting.** A is due in 300 s, and then reports 100.25 °C, which has a decimal place too many. It still counts, and only the truck is told.
7. **Without `tip_at_kg`, mix that's about to go cold counts in full.** Five loads wait at 130.1 °C, and one at 160 °C is due in 1,800 s. The advice is `keeps_reserve` at 8.99 m/min.
8. **The advice doesn't look past the last load.** With 3,000 kg in the hopper, and 1,000 kg due in 5 s, it's "Pave at 10.00 m/min." Only `empty_in_s`, 59, shows that the mix is ending.
9. **An id that's used again within 12 hours of its tip is in none of the advice's lists,** so the crew isn't told that the load was left out.
10. **Any sender is believed.** One made-up waiting load turned `runs_dry` into `keeps_reserve` at 10.00 m/min, and once the table was filled with junk, a real truck got `full`.

## 2027-01-06, of 7a60e96: no bug found

The code is as in the review above, so this one looked at time passing, and at how the server is started. Tried on the built server, with a tracer that set its clock:
- The clock set back by 3 s, 5 s and an hour, and then catching up. The clock set 3 and 15 hours ahead, and then put right.
- The limits of 5 s, 120 s, and 2, 12 and 14 hours, each at the limit and a microsecond past it.
- 120 shifts of 12 punctual trucks, with and without `tip_at_kg`, in which the paver did as advised every 5 s. The hopper never emptied.
- 20 days of 15 hours, with limits that came and went, and 274,000 datagrams that were delayed by up to 2.5 hours or repeated, while others were lost. Every ack was right, each load was listed once, no stale, cold or tipped one counted, `on_site_kg` added up, and the speed kept to the limit.
- Times with offsets or nanoseconds, or in the years 0 and 9999, and limits written with exponents or 3,000 zeros.

And on the real clock:
- IPv6 and a host name. A config that came through a link or a pipe, had a byte-order mark or a repeated field, or was overwritten while in use.
- A pause with a report waiting, and a stop during large plans. Memory stayed at 3.4 MB over 200,000 requests.

Only loopback addresses were tried.

### For the owner to decide
These follow a ticket, README.md or NOTES.md too, and aren't in the list above. They use the same job, hopper and loads, without `tip_at_kg`.

11. **Each report starts the cooling table again, so the verdict on a truck that cools just as the table says can change on the way.** A is at 149 °C and due in 1,800 s, so it will arrive at 131 °C, and it counts. Ten minutes later it reports 141 °C, and is `too_cold`. With 14,000 kg in the hopper and another load due in 2,400 s, that's `runs_dry`. It counts again once it's waiting. A table that starts slowly errs the unsafe way. With 2 degrees lost by 20 minutes and 42 by 60, a load at 140 °C that's due in 40 minutes is `too_cold`. Halfway it reports 138 °C and counts, though the table from its first report has it arrive at 118 °C. Should such a table be refused, or the table be counted from a load's first report?
12. **A truck that falls silent can speed the paver up.** A is due in 300 s, and B, at 165 °C, in 3,280 s. The advice is 1.28 m/min. A second later B's report is stale, and it's "Pave at 4.00 m/min.", though B is still coming. Only `excluded` and `empty_in_s` show it. This is gap 8 meeting a lost signal. Should `message` say when a load is stale?
13. **A punctual truck can bring a false `runs_dry`.** The advice runs the hopper down to the reserve just as A is due, and A is `overdue` from then until it reports `waiting`. With 2,000 kg left and B due in 580 s, 5.25 m/min becomes `runs_dry` at 1.00, and is 5.24 again when A reports 10 s later. In the 120 shifts, whose trucks reported every 30 s, all 172 `runs_dry` advices came while a punctual truck was `overdue`. Should README.md tell a truck to report the moment that it arrives?
14. **A slip in `tipped` gets no warning.** T-17 waits, and B is due in 1,200 s. A hopper of 24,000 kg that names `t-17` counts that load twice, and gets 5.25 m/min, not 2.75. One that names B by mistake drops B from every list, and B's truck is told `tipped`, so it stops reporting. The paver can't take that back. Should `message` mention a newly named id that's unknown, or still on the road?
15. **Yesterday's tips can take away today's load.** README.md says to go on naming the last few loads. If the paver still names T1 a day later, a new T1 that was counting is then in no list, as in gap 9.
16. **A clock that's wrong for a moment can double a load.** If one datagram comes while the server's clock is 15 hours ahead, every tip is forgotten. A tipped truck that reports again then counts, until the paver names it again: 5.25 m/min, not 2.75. README.md warns only of clocks that are set back. That case is as NOTES.md says, and still so: 3,596 s after an hour's setback, a truck's report of 100 °C is `superseded`, and a hopper of 3,000 kg with a limit of 2 gets `keeps_reserve` at 3.48 m/min, from the hour-old reports.
