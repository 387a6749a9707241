# Reviews

## 2027-01-08, of 4830ca7
I drove the built gate over real sockets, and found two bugs.

These went as described:
- Odd accounts, passes, keys, tokens, bodies and opening times. Lines at their size limits, cut short, or followed by a half-close or a reset.
- 720 random joins, departures, `DONE`s, pauses, kills and shutdowns, with everyone's standing checked against a model after each.
- A draw of 200,000 over a kill, 200 replies of 1 MiB at once, floods of `STATUS`, strangers who hold connections, and two minutes of silence.
- Writes that fail for a while, a second gate on the same folder, a linked folder, and a journal that's damaged, emptied or missing.

I didn't try a stalled disk, a power failure, full memory, a clock that jumps, or callers from public addresses.

### Bugs
**1. `LEAVE` doesn't withdraw a request that was made on the same connection, so the purchase goes through.**
- Input: `--min-limit 2 --max-limit 2`, one worker, and ann and bo inside. The worker takes ann's `ASK browse`, and holds it. bo sends `ASK buy lamp`, and half a second later `LEAVE` on that connection. Over two seconds after that, the worker answers ann.
- Right answer: bo gets `FAILED unsent` and `BYE left`, and the store never sees his request. README.md says of `LEAVE`: "It withdraws a request that no worker has taken". That's what happens if he sends it on a second connection.
- What it did: bo got nothing while the worker was busy. Then the worker was sent `REQUEST 2 bo buy lamp`, and bo got `REPLY sold` and `BYE left`.

**2. A `RESUME` just before a review loses the held limit.** It takes a pause shorter than a window, lag, and a `RESUME` in about the window's last tenth of a second.
- Input: `--min-limit 2 --max-limit 20 --step 18 --window 4s`, and 60 shoppers. One quick reply takes the limit to 20, and 20 are inside. 0.2 seconds after that rise comes `PAUSE`. 19 leave, and the other makes a request that takes 5 seconds. `RESUME` comes 3.96, 3.98 or 4 seconds after the rise.
- Right answer: 19 are admitted, and the lag then cuts the limit to 10. README.md says of `RESUME`: "The store fills to the held limit, which is then reviewed as usual", and the ticket wants the sale to pick up at the pace that it had. With `RESUME` at 3.5 or 3.9 seconds it does just that, and at 4.05 or 4.5 it admits the 19 too.
- What it did: it admitted one, and fell to the minimum, logging `limit 2: 1 inside, 40 waiting, 1 asked, 1 saw lag`.

### For the owner to decide
I saw each of these. README.md or NOTES.md names all but the last, but they could hurt someone.

- **Should `PAUSE` work when workers hold every connection?** With 1,000 workers connected (352 under a limit of 1,024 files), it got `BYE unavailable`, and the next shopper was admitted. A store that "opens as many as it can serve" has to close one first.
- **Should those who wait be able to cost an admitted shopper their turn?** With `--max-connections 40 --no-show 10s` and a limit of 11, 30 waiting accounts each sent one byte of a line, and ten admitted shoppers connected. The eleventh got `BYE unavailable` for 30 seconds, and then `WAITING 30 178`. README.md allows that of a flood, but NOTES.md says that those who wait go at their next update, in 5 seconds.
- **Should a second `ASK` on one connection get `FAILED busy`?** It waits, and is sent after the first is answered. So `ASK buy` twice, as from a double click, bought twice.
- **Should a restart give a no-show the whole idle time?** With `--no-show 2s --idle 10s`, one held the store's only room for 10 seconds after a restart. By default that's 5 minutes in place of 30 seconds.
- **Should a turn run out during a pause?** A shopper who was admitted offline just before one, and came back after the no-show time, had to join again at the back, though nobody could use their room.
- **Should a store that's still lagging at `RESUME` be refilled?** This is the open question in NOTES.md. 19 were let in while the only request was overdue.
- **Should a crash undo a `DONE`?** You've settled this one. After a kill, the shopper was admitted again with the checkout time added, and bought again.
- **Should the gate start on a journal that has been cut short?** With half of state.1 cut off, as by a bad copy, it started, and logged only that it had removed 56 bytes. The pause and 43 of 50 places were gone. Stet's store takes that for a torn write.
