# Notes

## Rules that must always hold
1. Unless the committee has set it, my handicap is never more than the cap above my recent low. That's
   the lowest handicap that I held on a morning that's within `low_days`, by which I had `low_after`
   results, and that isn't before the start of an override that has reset my low.
2. Every round that I play on one day is judged by the handicap that I held that morning.
3. My handicap comes from my best recent results. It's in whole tenths, and everything is rounded one
   way: to the nearest, halves upward.
4. One disastrous hole never counts toward my handicap for more than its cap, and no hole for more
   than I took.
5. No card is lost or counted twice. Each one in the file counts once, under the right golfer, and
   alike whether or not it's entered in a competition. Otherwise the whole file is refused, as it is
   for one bad card or an exact copy of a row.
6. While an override is in force, I hold exactly the handicap that the committee set.
7. If my only round that day, of all the course's holes, makes the score that I was told I need, my
   handicap doesn't rise. One stroke more, and it does. That's so whatever the hole cap, for the
   conditions that are in the club's file. It's no promise about an entry that's made later, or about
   a second round: the target ignores a card that's already in for that day, so even "any score" can
   be followed by a rise after 36 holes. A short round that would only wait to be joined gets "any
   score".
8. In a competition, I'm never placed below someone whom I beat, on total or countback, whoever handed
   in their card first. Nobody is placed on a card with a hole that they didn't play.
9. No card or override dated after a competition changes its scores or places. Nor do the conditions
   on its last day or later.
10. Every card from a course and day that have an entry in `conditions` gets its adjustment, once, and
    no other card does. The entry never changes a handicap that I held on or before its date.
11. No course of a club has a rating that's more than one stroke a hole from its par.

## Other rules
### Rounds and cuts
- The holes of a player with no handicap are capped as if they held the maximum, and they earn no cut.
- A negative playing handicap gives strokes back from the easiest hole.
- Any card with fewer than 18 holes played is a partial round. No score is made up for the other
  holes, so a card of 17 holes waits for another partial round, however long.
- The order of one day's cards decides which partial rounds are joined, and which result drops out
  first. Of two equal results, the newer is shown as counting.
- A joined result is as recent as the last of its rounds, and it's that morning's handicap that it has
  to beat for a cut.
- A result earns only the largest cut that it qualifies for. Cuts from several results add up, and
  they cover all of that day's results, but no later ones. `history` names each beside the next
  morning's handicap, even if that's the committee's.

### Revisions, overrides and the low
- A handicap is revised only on the morning after a new result, and when an override starts or ends.
  It doesn't drift while a player is away, even when their old low expires.
- An override may pass the maximum, and two for one player can't share a day. A result during one
  counts, though it earns no cut.
- If an override ends before there are enough results, its handicap carries on, within the brakes,
  and is still the committee's as far as cuts go. So a one-day override gives a newcomer a starting
  handicap.
- An override's own mornings count toward the low. One that resets the low changes no earlier
  handicap, and a later override doesn't bring the old low back.
- The results that `low_after` counts are from cards dated before the morning. Rounds that are joined
  are one result, and one that's waiting is none. A reset doesn't start the count again.
- The Low in `list` includes that morning, so it's the low that would limit tomorrow's revision.

### The two files
- In a name, any run of Unicode's white space, such as a no-break space, matches one space, and a dot
  that's typed separately over an i is ignored. A name or a `competition` cell with only white space
  and invisible characters is blank. `list` and the sheets order names by the letters as they're
  matched, so ı and İ are listed as i. Without `members`, a player is spelled as in their first
  override, or else as on their first card in the file.
- Rows are compared by their cells once they're read, so quotes around a cell and the kind of line
  ending don't hide a copy. Case, a space or an invisible character does, even in a name.
- A line ends with LF or CR LF, so any other CR refuses the scores file. So do two `competition`
  columns, if the club lists any competitions.
- An unknown setting or field refuses the club's file. A `members` or `limit` of null is the same as
  none, and so is an empty list of `competitions` or `divisions`. A competition may name one course
  twice.
- Strokes and slopes are 1 to 999, pars 1 to 9, ratings 1 to 200, and handicaps that the club gives
  are -200 to 200. A course with a number out of range, such as a rating of 720, is reported by its
  position in the list.
- An entry in `conditions` is for one course, so each set of tees needs its own. One of 0 still takes
  up its course and date.

### Result sheets
- A round for which nobody has a card is still missed once somebody has one for a later round. So take
  a round that was called off out of `dates`, or everyone is "no return".
- Everyone who shares a place shows the countback step that beat the next place down. It's the step
  for the whole field, and none is shown for a place in a division.
- A player who isn't placed has no total, but their rounds are shown. So is their division, if they
  held a handicap on the first round's morning.
