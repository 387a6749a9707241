# Notes

## Rules that must always hold
1. My account gets one draw, however often I connect, leave or come back, and even if the gate restarts.
2. Everyone who came early has the same chance, and is ahead of everyone who came later.
3. Once the order is drawn, my position never gets worse, and nobody behind me is admitted before me.
4. I stay in line, online or not and paused or not, until I'm admitted or ask to leave. Only someone with my pass can give up my place.
5. Nobody is admitted before the sale opens, while the store is at its limit, or from `BYE paused` until `RESUME`, even if the gate restarts.
6. The limit rises slowly, and only while the store is healthy. It falls sharply when replies lag, paused or not. It never rises during a pause, and pausing alone never lowers it.
7. My visit ends only when I leave, go idle, use up the time that I was told, or the store says that I'm done. Lowering the limit, pausing and resuming never shorten it, and a stalled disk never makes me idle while I keep asking.
8. Once I've been told that I'm in, and short of a restart, no amount of polling or reconnecting makes my visit longer or shorter, and my time is never more than `--max-visit` plus one `--checkout`.
9. My request reaches the store only if I made it while I was admitted, before my time was up and before I was done. It gets there at most once, and its reply goes to nobody else.
10. Running out of time never cuts off a request that I made in time, and my room in the store isn't given away while the gate is waiting for my reply.
11. However many people are leaving, an admitted shopper can still connect.
12. Nothing that shoppers send, or are slow to read, costs a worker its connection.

## Other rules
### The line
- An arrival is early if the gate records it before the opening time.
- `--opens` can be changed until the draw. After it, the gate refuses to start on that folder with another time.
- Lots are 62 random bits. If two were ever equal, both accounts would be told the same position, and go in by name.
- An estimate supposes that the limit stays as it is, and that visits last as long as recent ones did, including any outage (two minutes, at first). Unlike a position, it can grow.

### The limit
- The store lags if over a tenth of a window's requests were slow, overdue or failed. They're weighted so that each shopper who asked counts the same. A request's time includes its waits for a worker and for memory, and one that's withdrawn before it's overdue isn't counted.
- The limit doesn't rise after a window with no replies, or while everyone already fits.
- It never rises past three quarters of the shoppers' connections, whatever `--max-limit` is. The gate refuses to start if `--min-limit` is over that.
- A rise that isn't saved before the next review or a pause is forgotten, though the log has shown it. A cut that isn't saved yet still stands.
- A restart keeps the limit, and the count of who was inside when a pause began. It moves the limit to within `--min-limit` and `--max-limit`, but in a pause, a rise to a higher minimum waits for `RESUME`.

### Visits and requests
- Whoever was admitted before a pause was saved is inside, even if they're only told so during it, and their turn can run out in it.
- An `ADMITTED` counts once it's sent, whether or not it's read.
- A restart gives everyone inside the whole idle time, even a no-show, and the next `ADMITTED` counts as a visit's first. No time runs out during a shutdown, but a `DONE` is still saved.
- A request is made when the gate reads it. So one that was sent behind another is too late if the time runs out before the first is answered. One that's read before the visit's first `ADMITTED` gets `FAILED not_admitted`.
- If the time runs out during a request, a reconnect is told `ADMITTED 0` until the answer. A `CHECKOUT` then still counts, but brings a new `ADMITTED` only if it leaves some time.
- Until a visit's ending is saved, a new connection gets just its `BYE ended`, `time_up` or `done`, whether it came to join or to leave. On a connection that was already open, `STATUS` gets `BYE ended` at once after an idle ending, and otherwise nothing until the `BYE`.

### Leaving
- A `LEAVE` withdraws the `ASK` before it even if there's a `STATUS` between them.
- A `LEAVE` on a connection that was open before `time_up` or `done` gets `BYE left`, unless the ending was saved before it was read. If the disk fails, it waits for the ending to be saved.
- A newer connection calls off a `LEAVE` on the one that it replaces, though that still withdraws its request. But a `LEAVE` that's already being saved goes ahead, and a newer `JOIN` then joins afresh.
- A first-line `LEAVE` replaces an older connection, and waits for a `JOIN` or `LEAVE` that it was saving.
- Those who are leaving may hold all of the connections but one for each room in the store, and one more. Past that, a `LEAVE` gets `BYE unavailable` even if newcomers don't, unless nobody else is leaving, or its shopper is inside with nothing else under way.
- A `LEAVE` that's turned away while an earlier one of the account's is under way gets `BYE unknown`.

### Shortages
- Once three quarters of the shoppers' connections are taken, those who aren't inside are told where they stand, and then `BYE crowded`. Those already connected go at their next update, within 5 seconds, though an unfinished line can hold a connection for 30.
- Past seven eighths of the connections, newcomers get `BYE unavailable`, and so does a first-line `LEAVE` that has a place to give up.
- A connection that has been replaced is cut off if a line to it takes over 2 seconds to write, even a reply.
- Once the line and the allowance for every possible connection take about 70% of the memory, newcomers get `BYE unavailable`, and the sale goes on for the rest.
- While memory is too short for the longest reply, most of those who wait are told `BYE crowded`. If those inside are using it, long replies wait until some of them disconnect.
- Lines of over 1 KiB from those inside may hold an eighth of the memory, and from those who wait another 32nd. An `ASK` that doesn't fit gets `FAILED unsent`, or `FAILED not_admitted` if its shopper is waiting.
- While the disk can't be written, nobody new joins, leaves or is admitted. Reconnects and requests go on.
