# Notes

## Open questions
SPEC.md is silent on these. Each has the answer that the gate gives today.

- **Who vouches for an account?** The store does, by signing its name. One person with many store accounts gets a draw for each, and only the store can prevent that.
- **May an account come back after its turn?** Yes, at the back of the line, as a later arrival. That is a new wait, and never a new draw.
- **What is an active shopper?** One who was admitted, hasn't left and hasn't gone idle. A visit has no longest time, so a shopper who keeps sending requests keeps their place in the store.
- **What if a shopper is offline when their turn comes?** They are admitted all the same, and have a short time to connect before they lose the turn.

## Rules that must always hold
1. My account gets one draw, however often I connect, leave or come back, and even if the gate restarts.
2. Everyone who came early has the same chance, and is ahead of everyone who came later.
3. Once the order is drawn, my position never gets worse, and nobody behind me is admitted before me.
4. Lowering the limit never throws me out of the store.
5. Nobody is admitted before the sale opens, or while the store is at its limit.
6. The limit rises slowly, and only while the store is healthy. It falls sharply when replies lag.
7. Only an admitted shopper's request reaches the store. It gets there at most once, and its reply goes to nobody else.
