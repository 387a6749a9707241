# Notes

## Settled by the owner
- A `LEAVE` may be turned away when newcomers aren't, if it would take a connection that an admitted shopper may need.
- Newcomers needn't leave a connection for each admitted shopper. Behind a stalled disk they can hold seven eighths.
- A shopper who is offline at their turn is admitted, and never passed over.
- A reply doesn't outlive its connection, since the store keeps the record of purchases.
- The store vouches for accounts. One person with many accounts gets a draw for each.
- An account may come back after its turn, at the end of the line.
- There's no TLS, passes don't expire, and a worker retires by closing its connection.
- Between `time_up` or `done` and the saving of that end, `STATUS` gets nothing until the `BYE`. After an idle end it gets `BYE ended` at once.
- A crash undoes a `DONE` that wasn't saved yet, so a store that allows one purchase has to check that itself.
- An unfinished line can hold a crowded gate's connection for 30 seconds.
- A turn can run out during a pause, and a restart gives a no-show the whole idle time.
- An outage counts toward the length of a visit, and so toward the estimates.

## Rules that must always hold
1. My account gets one draw, however often I connect, leave or come back, and even if the gate restarts.
2. Everyone who came early has the same chance, and is ahead of everyone who came later.
3. Once the order is drawn, my position never gets worse, and nobody behind me is admitted before me. I stay in line until I'm admitted or ask to leave.
4. My visit ends only when I leave, go idle, use up the time that I was told, or the store says that I'm done. Lowering the limit never shortens it.
5. Nobody is admitted before the sale opens, or while the store is at its limit.
6. The limit rises slowly, and only while the store is healthy. It falls sharply when replies lag, paused or not. It never rises during a pause, and pausing alone never lowers it.
7. Only an admitted shopper's request reaches the store. It gets there at most once, and its reply goes to nobody else. My room in the store isn't given away while the gate is waiting for that reply.
8. Once I've been told that I'm in, no amount of polling or reconnecting makes my visit longer or shorter, unless the gate restarts.
9. Only someone with my pass can give up my place, and doing so never earns me another draw.
10. However many people are leaving, an admitted shopper can still connect.
11. No request that I make after my time is up, or after I'm done, reaches the store in that visit. Short of a restart, my time is never more than `--max-visit` plus one `--checkout`.
12. Running out of time never cuts off a request that I made in time.
13. Once the store has been told `BYE paused`, nobody is admitted until it sends `RESUME`, even if the gate restarts.
14. Pausing and resuming cost nobody their place in line, or their visit.
15. A stalled disk never ends my visit as idle while I keep asking.
16. Nothing that shoppers send, or are slow to read, costs a worker its connection.

## Other rules
- An arrival is early if the gate records it before the opening time. Its connection needn't stay open for the draw.
- Leaving and joining again before the draw keeps the first lot.
- Lots are 62 random bits. If two were ever equal, both accounts would be told the same position, and go in by name.
- The store lags if over a tenth of a window's requests were slow, overdue or failed. They're weighted so that each shopper who asked counts the same, however often they did. A request's time includes its wait for a free worker.
- A request that's withdrawn by `LEAVE` counts as slow if it was overdue, and otherwise isn't counted.
- The limit doesn't rise after a window with no replies, or while everyone already fits.
- Lag that goes on keeps the limit at no more than half of those still inside. It never goes below `--min-limit`, so that there are replies to time.
- The limit never rises past three quarters of the shoppers' connections, whatever `--max-limit` is. The gate refuses to start if `--min-limit` is over that.
- The limit survives a restart. Nobody is admitted while no worker is connected.
- A pause begins and ends when that's saved. Whoever was admitted before it is inside, even if they're only told so during it.
- The count of who was inside when a pause began outlasts a restart.
- A cut that was chosen before a pause still stands if it wasn't saved yet. A rise doesn't, though the log has shown it.
- A restart moves the limit to within `--min-limit` and `--max-limit`. In a pause, a rise to a higher minimum waits for `RESUME`.
- The idle time starts with the first `ADMITTED` that the gate sends in a visit, whether or not it's read. It starts again with each `ASK`, and with its reply or failure. `STATUS` and reconnects don't count.
- A restart starts everyone's idle time afresh, and the first `ADMITTED` after it counts as a first. Nobody goes idle or loses their visit to the time limit during a shutdown, but a `DONE` is still saved.
- A request is made when the gate reads it. So one that was sent behind another is too late if the time runs out before the first is answered. One that's read before the visit's first `ADMITTED` gets `FAILED not_admitted`, since the time hasn't started.
- A `LEAVE` on a connection that was open before `time_up` or `done` gets `BYE left`, unless the end was saved before it was read. If the disk fails, it waits for the end to be saved, since there's no place to keep.
- A connection that has been replaced is cut off if a line to it takes over 2 seconds to write, even a reply.
- A `LEAVE` on a connection that has been replaced withdraws that connection's request, but doesn't give up the place.
- A `LEAVE` that's waiting for a worker's reply is called off if the account connects again. One that's already being saved goes ahead, and the new connection then joins afresh, unless the visit was already over.
- Once three quarters of the shoppers' connections are taken, those who aren't inside are told where they stand, and then `BYE crowded`. Those already connected go at their next update, so an admitted shopper who finds the gate full may have to try again in 5 seconds. Past seven eighths, which takes a backlog at the disk, newcomers get `BYE unavailable`, and so does a first-line `LEAVE` that has a place to give up.
- A first-line `LEAVE` replaces an older connection, and waits for a `JOIN` or `LEAVE` that it was saving. With no place to give up, it saves nothing. Like a reconnect, it gets `BYE ended`, `time_up` or `done` if the visit is over and that isn't saved yet.
- Those who are leaving may hold all of the connections but one for each room in the store, and one more. Past that, either form of `LEAVE` gets `BYE unavailable`, unless nobody else is leaving, or its shopper is inside with nothing else under way.
- A `LEAVE` that's turned away while an earlier one of the account's is under way gets `BYE unknown`, since the place may not be kept.
- An estimate supposes that the limit stays as it is, and that visits last as long as recent ones did (two minutes, at first). Unlike a position, it can grow.
- While the disk can't be written, nobody new joins, leaves or is admitted. Reconnects and requests go on. A rise of the limit that isn't saved by the next review is forgotten, but a cut isn't.
- Once the line and 12 KB for each possible connection take about 70% of the gate's memory, newcomers get `BYE unavailable`, and the sale goes on for the rest. While memory is too short for the longest reply, most of those who wait are told `BYE crowded`. If those inside are using it, long replies wait until some of them disconnect.
- A wait for memory is part of a request's time, so it can count as lag.
- `--opens` can be changed until the draw. After it, the gate refuses to start on that folder with another time.
