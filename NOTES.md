# Notes

## Open questions about the spec
- **Does an override count toward the recent low?** Here it does, and it never resets the low. When
  an override ends, the handicap is back within the cap above the lowest one held lately, whoever
  set that. To keep an injured player higher for longer, the committee lets the override run on.
- **Does the cap apply to a newcomer?** The World Handicap System waits for 20 scores. The spec says
  "never", so here it applies from the first handicap.
- **Is an exceptional score cut during an override?** Here it isn't, though the result counts. The
  handicap can't respond while it's fixed, so every good round would earn one more cut.
- **What is a partial round?** Here it's any card with fewer than 18 holes played. No score is made
  up for the other holes, so a card of 17 holes waits for another partial round, however long.

## Rules that must always hold
1. Unless the committee has set it, my handicap is never more than the cap above my recent low.
2. Every round that I play on one day is judged by the handicap that I held that morning.
3. My handicap is in whole tenths, and everything is rounded one way: to the nearest, halves upward.
4. One disastrous hole never counts for more than its cap, and no hole for more than I took.
5. My handicap comes from my best recent results, and no round of mine is lost or counted twice.
6. While an override is in force, I hold exactly the handicap that the committee set.
7. If I make the score that I was told I need, my handicap doesn't rise. One stroke more, and it does.
