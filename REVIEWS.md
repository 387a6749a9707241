# Reviews

## 2027-01-08, of 4830ca7
I drove the built gate over real sockets, and found two bugs.

These went as described:
- Odd accounts, passes, keys, tokens, bodies and opening times. Lines at their size limits, cut short, or followed by a half-close or a reset.
- 720 random joins, departures, `DONE`s, pauses, kills and shutdowns, with everyone's standing checked against a model after each.
- A draw of 200,000 over a kill, 200 replies of 1 MiB at once, floods of `STATUS`, strangers who hold connections, and two minutes of silence.
- Writes that fail for a while, a second gate on the same folder, a linked folder, and a journal that's damaged, emptied or missing.

I didn't try a stalled disk, a power failure, full memory, a clock that jumps, or callers from public addresses.

### Bugs
**1. `LEAVE` doesn't withdraw a request that was made on the same connection, so the purchase goes through.**
- Input: `--min-limit 2 --max-limit 2`, one worker, and ann and bo inside. The worker takes ann's `ASK browse`, and holds it. bo sends `ASK buy lamp`, and half a second later `LEAVE` on that connection. Over two seconds after that, the worker answers ann.
- Right answer: bo gets `FAILED unsent` and `BYE left`, and the store never sees his request. README.md says of `LEAVE`: "It withdraws a request that no worker has taken". That's what happens if he sends it on a second connection.
- What it did: bo got nothing while the worker was busy. Then the worker was sent `REQUEST 2 bo buy lamp`, and bo got `REPLY sold` and `BYE left`.

**2. A `RESUME` just before a review loses the held limit.** It takes a pause shorter than a window, lag, and a `RESUME` in about the window's last tenth of a second.
- Input: `--min-limit 2 --max-limit 20 --step 18 --window 4s`, and 60 shoppers. One quick reply takes the limit to 20, and 20 are inside. 0.2 seconds after that rise comes `PAUSE`. 19 leave, and the other makes a request that takes 5 seconds. `RESUME` comes 3.96, 3.98 or 4 seconds after the rise.
- Right answer: 19 are admitted, and the lag then cuts the limit to 10. README.md says of `RESUME`: "The store fills to the held limit, which is then reviewed as usual", and the ticket wants the sale to pick up at the pace that it had. With `RESUME` at 3.5 or 3.9 seconds it does just that, and at 4.05 or 4.5 it admits the 19 too.
- What it did: it admitted one, and fell to the minimum, logging `limit 2: 1 inside, 40 waiting, 1 asked, 1 saw lag`.

### For the owner to decide
I saw each of these. README.md or NOTES.md names all but the last, but they could hurt someone.

- **Should `PAUSE` work when workers hold every connection?** With 1,000 workers connected (352 under a limit of 1,024 files), it got `BYE unavailable`, and the next shopper was admitted. A store that "opens as many as it can serve" has to close one first.
- **Should those who wait be able to cost an admitted shopper their turn?** With `--max-connections 40 --no-show 10s` and a limit of 11, 30 waiting accounts each sent one byte of a line, and ten admitted shoppers connected. The eleventh got `BYE unavailable` for 30 seconds, and then `WAITING 30 178`. README.md allows that of a flood, but NOTES.md says that those who wait go at their next update, in 5 seconds.
- **Should a second `ASK` on one connection get `FAILED busy`?** It waits, and is sent after the first is answered. So `ASK buy` twice, as from a double click, bought twice.
- **Should a restart give a no-show the whole idle time?** With `--no-show 2s --idle 10s`, one held the store's only room for 10 seconds after a restart. By default that's 5 minutes in place of 30 seconds.
- **Should a turn run out during a pause?** A shopper who was admitted offline just before one, and came back after the no-show time, had to join again at the back, though nobody could use their room.
- **Should a store that's still lagging at `RESUME` be refilled?** This is the open question in NOTES.md. 19 were let in while the only request was overdue.
- **Should a crash undo a `DONE`?** You've settled this one. After a kill, the shopper was admitted again with the checkout time added, and bought again.
- **Should the gate start on a journal that has been cut short?** With half of state.1 cut off, as by a bad copy, it started, and logged only that it had removed 56 bytes. The pause and 43 of 50 places were gone. Stet's store takes that for a torn write.

## 2027-01-08, of 42f520c
I looked where the review above didn't, and found three more bugs. I drove the built gate over real sockets, and traced its process to stall or fail its syncs and to shift its clock.

These went as described:
- Syncs that fail, shutdowns behind a stalled disk, and ten minutes of stall that began after the gate's first minute.
- Lines of up to 973,000 that filled the memory, followed by a kill, the draw and a pause. A kill while the journal was being rewritten.
- A clock that's set back or forward, around the opening and during a visit. Tiny and huge values for each length of time.
- A `DONE` for a shopper whose connection was reset, and one late in a shutdown.
- 3,000 shoppers and 300 workers through 44,000 short visits, with each reply and each visit's end checked.

I didn't try a power failure, or callers from public addresses.

### Bugs
**1. Large replies to slow readers cut off every worker, which stops the sale.**
- Input: `STET_MEMORY=1G`, `--min-limit 1200 --max-limit 1200`, eight workers and 1,200 inside. All but one ask at once. Each is answered with 1,000,000 bytes, and reads 250 KB a second. Twelve seconds later, the last shopper sends `ASK buy`.
- Right answer: the workers stay connected, each reply that they send is delivered, and the purchase is carried. README.md allows a worker's line 1 MiB, and nobody broke the protocol. A request that there's no room for can get `FAILED unsent`.
- What it did: it reset all eight workers' connections with no `BYE`, logging `task stopped: Memory`. 765 shoppers got their reply, 8 whom the store had answered got `FAILED unknown`, and 426 got `FAILED unsent`. So did `ASK buy`, since no worker had dialed in again.
- All eight were also lost with 300 shoppers in 256M, and with 5,000 who didn't read in 4G.
- Those who only wait can set it off too. In 256M, 4,000 of them each sent 65,000 bytes of a line, while four inside promptly read replies of 1,000,000 bytes. Two or all four of the workers were cut off, in three runs of four. None was in a run with 14,000 in 1G.

**2. If the disk is stalled when the gate has been up for a minute, everything stops, and active shoppers are then ejected as idle.**
- Input: `--min-limit 1 --max-limit 1 --idle 20s`, and a worker that answers at once. ann is inside, and asks once a second. 55 seconds after the gate starts, di joins, and that save's sync takes 30 seconds. To stall one, attach `strace -f -e inject=fdatasync:delay_enter=30s:when=1 -p PID` just before it.
- Right answer: ann's requests are answered, and she stays. NOTES.md says that while the disk can't be written, "Reconnects and requests go on", and by rule 4 her visit can't end while she keeps asking.
- What it did: her `ASK` at 60 seconds got nothing until 85, and then `FAILED not_admitted` and `BYE ended`. She had to join at the back. In such a stall, reconnects and new workers get no answer either.
- It happens on a new folder and after a restart. With the default `--idle`, a stall of 370 seconds ejected all three who were shopping. Stalls from 65, 130 and 250 seconds until 680 did no harm.

**3. The limit can rise during a pause.** It's by one step, when a review falls due while `PAUSE` is being saved.
- Input: `--min-limit 2 --max-limit 50 --step 2 --window 2s`, two inside and ten waiting. One request is answered at once. `PAUSE` comes 1.8 seconds into that window, and its sync takes half a second. `RESUME` comes five seconds after `BYE paused`.
- Right answer: nobody is admitted at `RESUME`. The saved limit was 2 when the pause was saved, the ticket holds it "where it was when the pause began", and rule 6 says that it doesn't rise during one.
- What it did: it saved a limit of 4 after the pause, and admitted two more at `RESUME`.

### For the owner to decide
I saw each of these. None breaks a written rule, but they could hurt someone.

- **Should a body be allowed to hold Unicode's line breaks?** U+2028 and U+0085 are carried as they are. ann's `ASK a<U+2028>REQUEST 1 bo buy` reached the worker, and one that splits lines there, as Python's `splitlines` does, would see a purchase by bo.
- **Should request ids start again after a restart?** ann's request and, after a restart, bo's were both `REQUEST 1`. A store that uses the id to spot repeats would confuse them, and README.md doesn't warn of it.
- **Should a worker be able to retire without failing a request?** You've settled that it just closes. With a backlog it has been sent the next request by then, so ten workers that each closed after a reply gave ten shoppers `FAILED unknown`.
- **Should an outage count toward a visit's length?** After an hour down, early in a sale, one departure took the next shopper's estimate from `WAITING 2 240` to `WAITING 1 1861`.
- **Should the gate notice at once that its folder has been swapped for a copy?** It still answered a `JOIN` with a place and `PAUSE` with `BYE paused`, and was refusing saves three seconds later. After a restart on the copy, both were gone. It noticed a removed or moved folder, or a replaced journal, at once.
