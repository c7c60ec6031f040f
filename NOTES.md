# Notes

## Open questions about the spec
None.

## Rules that must always hold
1. Unless the committee has set it, my handicap is never more than the cap above my recent low. That's
   the lowest handicap that I held on a morning that's within `low_days`, by which I had `low_after`
   results, and that isn't before the start of an override that has reset my low.
2. Every round that I play on one day is judged by the handicap that I held that morning.
3. My handicap is in whole tenths, and everything is rounded one way: to the nearest, halves upward.
4. One disastrous hole never counts toward my handicap for more than its cap, and no hole for more
   than I took.
5. My handicap comes from my best recent results, and no round of mine is lost or counted twice.
6. While an override is in force, I hold exactly the handicap that the committee set.
7. If my only round that day makes the score that I was told I need, my handicap doesn't rise. One
   stroke more, and it does. That's so whatever the hole cap, for the conditions that are in the club's
   file. It's no promise about an entry that's made later.
8. Every card in the file is counted under the right golfer, or the file is refused.
9. In a competition, I'm never placed below someone whom I beat, on total or countback, whoever handed
   in their card first.
10. No card or override dated after a competition changes its scores or places. Nor do the conditions
    on its last day or later.
11. A competition card counts toward my handicap exactly like any other.
12. Every card from a course and day that have an entry in `conditions` gets its adjustment, once, and
    no other card does.
13. An entry in `conditions` never changes a handicap that I held on or before its date.
14. No course of a club has a rating that's more than one stroke a hole from its par.
15. Nobody is placed in a competition on a card with a hole that they didn't play.
16. No row of the scores file is counted twice or lost, and an exact copy refuses the file.

## Other rules
- A handicap is revised only on the morning after a new result, and when an override starts or ends.
  It doesn't drift while a player is away, even when their old low expires.
- An override's own mornings count toward the low like any others. One that resets the low changes no
  earlier handicap, and a later override doesn't bring the old low back.
- The results that `low_after` counts are from cards dated before the morning. Rounds that are joined
  are one result, and one that's waiting is none. A reset doesn't start the count again.
- The Low in `list` includes that morning, so it's the low that would limit tomorrow's revision.
- Any card with fewer than 18 holes played is a partial round. No score is made up for the other
  holes, so a card of 17 holes waits for another partial round, however long.
- One day's cards were played in the order listed. That decides which partial rounds are joined and
  which result drops out first.
- A row is a copy if its cells are the same once they're read, so quotes around a cell and the kind of
  line ending make no difference. Case, a space or an invisible character does, even in a name.
- The holes of a player with no handicap are capped as if they held the maximum, and they earn no cut.
- A hole that was picked up counts as its cap. No cap is below one stroke.
- A negative playing handicap gives strokes back from the easiest hole.
- Each of a set of joined rounds is capped by its own day's handicap. Their result is as recent as
  the last of them, and it's that morning's handicap that it has to beat for a cut.
- No cut is earned during an override, or against a starting handicap that carries on after one,
  though the result counts.
- A result earns only the largest cut that it qualifies for. Cuts from several results add up, and
  they cover all of that day's results, but no later ones.
- `history` names each cut beside the next morning's handicap, even if that's the committee's.
- Of two equal results, the newer is shown as counting.
- An override may pass the maximum. Two for one player can't share a day.
- If an override ends before there are enough results, its handicap carries on, within the brakes.
  So a one-day override gives a newcomer a starting handicap.
- A target is for the day's only round, and ignores a card that's already entered for that day. So
  a player who is told "any score" can still go up after 36 holes.
- A target is for all of a course's holes. On a short course it's "any score" if the round would only
  wait to be joined.
- An entry in `conditions` is for one course, so each set of tees needs its own. One of 0 still takes
  up its course and date, so a second is refused.
- Any run of white space inside a name matches one space. White space is Unicode's, which has the
  no-break space. A name with only white space and invisible characters is blank.
- A dot that's typed as a separate character over an i is ignored, since that's one way to write İ.
- Name order goes by the letters as they're matched, so ı and İ are listed as i.
- Without `members`, a player is spelled as in their first override, or else as on their first card
  in the file. A `members` of null is the same as none.
- One bad card refuses the whole file. So does an unknown setting or field in the club's JSON, while
  extra columns in the CSV are ignored.
- A line break is an LF or a CR. A line ends with LF or CR LF, so any other CR refuses the file.
- Numbers have wide ranges: strokes and slopes are 1 to 999, pars 1 to 9, ratings 1 to 200, and
  handicaps that the club gives are -200 to 200. These are checked first, so a rating of 720 is
  refused as out of range, with the course's position in the list and not its name.
- An empty list of `competitions` or `divisions` is the same as none, and so is a `limit` of null. A
  competition may name one course twice.
- A `competition` cell is blank whenever a name would be. Two columns of that name refuse the file,
  unless the club lists no competitions.
- A result sheet doesn't depend on today's date, so it also counts a card that's dated in the future.
- A round for which nobody has a card is still missed once somebody has one for a later round. So take
  a round that was called off out of `dates`, or everyone is "no return".
- Name order on a sheet is the order of `list`.
- Everyone who shares a place shows the countback step that beat the next place down. It's the step
  for the whole field, and none is shown for a place in a division.
- A player who isn't placed has no total, but their rounds are shown. So is their division, if they
  held a handicap on the first round's morning.
