# Notes

## Open questions about the spec
- **Does an override count toward the recent low?** Here it does, and it never resets the low. When
  an override ends, the handicap is back within the cap above the lowest one held lately, whoever
  set that. To keep an injured player higher for longer, the committee lets the override run on.
- **Does the cap apply to a newcomer?** The World Handicap System waits for 20 scores. The spec says
  "never", so here it applies from the first handicap.
- **Is an exceptional score cut while the player holds the committee's figure?** Here it isn't,
  though the result counts. That covers an override, and a starting handicap that carries on after
  one. The handicap can't respond while it's fixed, so every good round would earn one more cut.
- **What is a partial round?** Here it's any card with fewer than 18 holes played. No score is made
  up for the other holes, so a card of 17 holes waits for another partial round, however long.
- **Should a target allow for two rounds in a day?** Here it's for the day's only round, and ignores
  a card that's already entered for that day. A player who is told "any score" can still go up after
  36 holes, since two old results drop out. The alternative is a target for the next round that
  allows for the day's earlier cards.
- **Should the club list its members?** Here any new spelling is a new player, with no warning. So an
  override for "Anne" misses "Ann", and two spaces or a no-break space inside "Ann Lee" split her
  record, though `list` shows both. With a list of members, an unknown name could be refused.

## Rules that must always hold
1. Unless the committee has set it, my handicap is never more than the cap above my recent low.
2. Every round that I play on one day is judged by the handicap that I held that morning.
3. My handicap is in whole tenths, and everything is rounded one way: to the nearest, halves upward.
4. One disastrous hole never counts for more than its cap, and no hole for more than I took.
5. My handicap comes from my best recent results, and no round of mine is lost or counted twice.
6. While an override is in force, I hold exactly the handicap that the committee set.
7. If my only round that day makes the score that I was told I need, my handicap doesn't rise. One
   stroke more, and it does.

## Other rules
- A handicap is revised only on the morning after a new result, and when an override starts or ends.
  It doesn't drift while a player is away, even when their old low expires.
- One day's cards were played in the order listed. That decides which partial rounds are joined and
  which result drops out first. Two identical cards are two rounds.
- The holes of a player with no handicap are capped as if they held the maximum, and they earn no cut.
- A hole that was picked up counts as its cap. No cap is below one stroke.
- A negative playing handicap gives strokes back from the easiest hole.
- Each of a set of joined rounds is capped by its own day's handicap. Their result is as recent as
  the last of them, and it's that morning's handicap that it has to beat for a cut.
- A result earns only the largest cut that it qualifies for. Cuts from several results add up, and
  they cover all of that day's results, but no later ones.
- `history` names each cut beside the next morning's handicap, even if that's the committee's.
- Of two equal results, the newer is shown as counting.
- An override may pass the maximum. Two for one player can't share a day.
- If an override ends before there are enough results, its handicap carries on, within the brakes.
  So a one-day override gives a newcomer a starting handicap.
- A target is for all of a course's holes. On a short course it's "any score" if the round would only
  wait to be joined.
- Names of players and courses match whatever their case or the space around them.
- One bad card refuses the whole file. So does an unknown setting or field in the club's JSON, while
  extra columns in the CSV are ignored.
- A quoted cell may span lines, as in any CSV. So if two rows have a bare `"` as a ditto mark, they
  and the rows between are read as one card.
- Numbers have wide ranges: strokes and slopes are 1 to 999, pars 1 to 9, ratings 1 to 200, and
  handicaps that the club gives are -200 to 200.
