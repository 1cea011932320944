# Reviews

## 2027-01-06, of d65dc0d: no bug found

Tried on the built server:
- About 41,000 advices on 3,400 random jobs, with and without `tip_at_kg` and a limit, and with repeated, reordered and tipped reports. Each matched a separate model, written for this review, in its status, speed, figures, lists and queue, and in whether `message` mentions the limit.
- Odd numbers, times, ids and JSON, datagrams of 0 to 65,507 bytes, 30,000 damaged requests, and configs that were misspelled or cut short.
- Eight senders at once, senders that had gone, a stranger, a restart, and a second server on the same port.
- 500 loads with the widest speed range. The worst advice took 0.3 s and 56 KB.

Setting the clock back wasn't tried.

### For the owner to decide
Each of these follows a ticket or NOTES.md, but could hurt a crew. They use the example job, a hopper of 10,000 kg, and loads of 20,000 kg at 150 °C, unless they say otherwise. The first four have `tip_at_kg` 4000.

1. **After a delayed reading, a turn can be planned for after the hopper is empty.** A and B wait, C is due in 600 s, and the reading is 70 s old. The advice is `keeps_reserve`: "Pave at 10.00 m/min. Tip A next, in 90 s." A paver that has been doing that speed is empty in 80 s, and nothing warns it. The queue's ticket asks for plans to ignore the reading's age, but NOTES.md says only that the hopper can be under the reserve for part of a second. Should the turns allow for the age, or `message` warn of it?
2. **With no load coming, the limit can use up the mix sooner for no gain.** A waits at 132 °C, so the advice is 6.05 m/min, to tip it in time. With a limit of 5, it's 5.00 m/min: A is lost anyway, and the hopper is empty in 299 s. At 1.00 m/min it would last 1,499 s. Should it be the slowest allowed speed that tips as much as the limit does?
3. **`runs_dry` doesn't come with the speed that lasts longest.** A waits at 138 °C, and B, at 160 °C, is due in 3,100 s. The advice is "Even at the slowest speed, 1.00 m/min, the hopper will be empty in 1499 s", and A is lost. At 1.51 m/min, A tips and the mix lasts 2,980 s. With B due in 2,400 s and a limit of 1.2, the advice is 1.20 m/min and 1,249 s, where the slowest lasts 1,499 s. That is the second open question in NOTES.md.
4. **A limit can bring a speed well under it, or a warning,** though the ticket says to give the limit, and that it isn't a warning. A waits at 133 °C, and B, at 160 °C, is due in 900 s. The advice is 4.66 m/min, and with a limit of 3 it's 1.33, since 3.00 would lose A and run dry. This looks the safer choice. It's the first open question in NOTES.md.

The owner has already settled the rest. They're still so:

5. **A tipped load can count twice if the paver names it only once.** A waits, and B is due in 1,200 s. The report that names A is refused, for a limit of 2.505, or the server restarts and A's truck reports again. A hopper of 24,000 kg then gets 5.24 m/min, and not 2.74.
6. **A refused truck report leaves the earlier one counting.** A is due in 300 s, and then reports 100.25 °C, which has a decimal place too many. It still counts, and only the truck is told.
7. **Without `tip_at_kg`, mix that's about to go cold counts in full.** Five loads wait at 130.1 °C, and one at 160 °C is due in 1,800 s. The advice is `keeps_reserve` at 8.99 m/min.
8. **The advice doesn't look past the last load.** With 3,000 kg in the hopper, and 1,000 kg due in 5 s, it's "Pave at 10.00 m/min." Only `empty_in_s`, 59, shows that the mix is ending.
9. **An id that's used again within 12 hours of its tip is in none of the advice's lists,** so the crew isn't told that the load was left out.
10. **Any sender is believed.** One made-up waiting load turned `runs_dry` into `keeps_reserve` at 10.00 m/min, and once the table was filled with junk, a real truck got `full`.
