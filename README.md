# Club Handicap History

A library that replays golfers' rounds into handicaps under a club's own formula, and a small command
that drives it. It shows each handicap, the rounds behind it, and the score needed to keep it.

## The command

    stet build -o tmp/handicap
    tmp/handicap list    example/club.json example/scores.csv     --on 2026-07-01
    tmp/handicap show    example/club.json example/scores.csv Bo  --on 2026-07-01
    tmp/handicap history example/club.json example/scores.csv Ann --on 2026-07-01

`list` has a line for each player, `history` has all of one player's rounds and handicaps, and `show`
explains the handicap that they hold:

    Bo holds 17.8 on the morning of 2026-07-01.
    Revised on 2026-05-31: best 2 of 5 is 17.8.

    Round  Date        Course  Holes  Held  Adjusted  Differential  Result  Cuts  Counts as
        1  2026-03-14  Heath      18  none        99          24.5    24.5   1.0
        2  2026-03-28  Heath      18  none       102          27.1    27.1   1.0
        3  2026-04-11  Heath      18  none        98          23.6    23.6   1.0       22.6
        4  2026-05-02  Heath      18  22.6       100          25.3    25.3   1.0
        5  2026-05-30  Heath      18  22.6        87          13.9    13.9   1.0       12.9

    Course  Par  Playing handicap  To keep it
    Heath    72                19  any score
    Meadow   34                 8  any score

A report is for the morning of `--on`, or of today, so it leaves out that day's cards. "To keep it"
is the highest adjusted score, in one round that day, that won't raise the handicap. The exit code is
1 for a mistake in a file or an unknown player, 2 for a bad option or a file that can't be read, and 3
if output was lost.

**The scores** are CSV with the columns `date`, `player`, `course` and `scores`. A card has an entry
for each hole, separated by spaces: the strokes taken, `x` for picked up, or `-` for not played.
A row is one line, so **a cell can't span lines**, even if it's quoted or in an extra column. A line
break in a cell refuses the file, and so does a bare `"` as a ditto mark, which CSV writes `""""`.
Below the header, a row whose cells are all empty or white space is skipped, but counts as a line.

**The club** is JSON, as in [example/club.json](example/club.json):
- `courses` each have a `name`, `rating`, `slope`, `pars` and `stroke_indexes`, for 1 to 18 holes.
- `members`, which may be left out, is a list of names. Each is in `list`, spelled that way, even with
  no cards. A card or an override for anyone else is refused, so an empty list admits nobody. A blank
  member is refused, and so are two that match. Without `members`, any new name is a new player.
- `overrides` each have a `player`, a `handicap` and a first day, `from`. They may have a last day,
  `until`, a `reason`, and `resets_low` (step 7), which is false by default.
- `formula` has any of the settings below. Their defaults follow the World Handicap System, apart
  from `low_after`.

## How a handicap is worked out
Handicaps are in whole tenths, and are negative for a player who is better than scratch. **There is
one rounding rule: to the nearest, with a half going to the higher number.** So 12.25 becomes 12.3,
and -1.25 becomes -1.2. The defaults are in parentheses.

1. **Playing handicap.** Take the handicap held that morning × holes ÷ 18 × slope ÷ `standard_slope`
   (113), add the rating less par, and round to whole strokes. They're dealt out by stroke index.
2. **Adjusted score.** No hole counts for more than its par, its strokes and `hole_cap` (2).
3. **Differential.** This is (adjusted score - rating) × `standard_slope` ÷ slope, rounded. For some of
   a course's holes, the rating is their par plus their even share of the rating less par.
4. **Results.** A round of 18 holes is a result. Shorter ones wait until they add up to 18 holes or
   more, and then their total differential × 18 ÷ holes, rounded, is one result.
5. **Cuts.** A result that beats the morning's handicap by a `margin` in `cuts` takes that entry's
   `cut` off every recent result (1.0 for a margin of 7.0, and 2.0 for 10.0). No cut is earned
   against a handicap that came from the committee.
6. **Average.** Of the `recent` (20) latest results, `picks` says how many of the best are averaged,
   and what's then added (the table below). The average is taken at `percent` (100), and rounded.
7. **Brakes.** The recent low is the lowest handicap held on the last `low_days` (365) mornings. Of a
   rise beyond `soft_cap` (3.0) above it, `soft_percent` (50) is kept, rounded. No handicap is more
   than `hard_cap` (5.0) above it, or above `maximum` (54.0).
   - From the first day of an override with `"resets_low": true`, the mornings before that day no
     longer count toward the low, even after it has ended.
   - A morning only counts if the player had at least `low_after` (0) results by then, whoever set
     the handicap. That can be from 0 to `recent`, and the World Handicap System uses 20.
   - A morning has to pass both. While no morning counts, the low is "none", and only `maximum`
     brakes a rise.

The new handicap is held from the next morning. An override replaces it for the days that it covers.
[NOTES.md](NOTES.md) has the finer points.

These are the usual `picks`. Fewer than 3 results give no handicap.

| Recent results | 3 | 4 | 5 | 6 | 7-8 | 9-11 | 12-14 | 15-16 | 17-18 | 19 | 20 |
|-|-|-|-|-|-|-|-|-|-|-|-|
| The best that are averaged | 1 | 1 | 1 | 2 | 2 | 3 | 4 | 5 | 6 | 7 | 8 |
| Added | -2.0 | -1.0 | 0 | -1.0 | 0 | 0 | 0 | 0 | 0 | 0 | 0 |

A club writes its own as a list in rising order, such as `[{"results": 3, "best": 1, "adjustment":
-2.0}, {"results": 7, "best": 2}]`. Each applies from its number of `results` until the next.

## The library
It's in src/handicap, and uses no files or clock. Start from `Club`, which `reading` can fill from
text. Or make one by `Club.new` or `Club.of_members`, and fill it by `add_course`, `add_card` and
`add_override`.

    import time { Date }
    import /src/handicap/reading
    import /src/handicap/target

    fn report(club_json: Str, scores_csv: Str, morning: Date) {
      club = reading.with_cards(reading.read_club(club_json), scores_csv)
      history = club.history("Ann", morning)
      for revision in history.timeline.revisions {
        Console.print("{revision.date()} {revision.handicap}")
      }

      Console.print("{target.on_course(history, club.course_list()[0])}")
    }

## What's proved, and what's tested
[rules.stet](src/handicap/rules.stet) states the seven steps above, a day at a time, apart from the
code. These are proved for every replay that returns, whatever the formula, cards and overrides:
- **Every morning's handicap is exactly the one that those steps give.** So each playing handicap,
  differential, joined result, average and soft cap is rounded once, by the one rule.
- On a day with no override, a handicap is at most `hard_cap` above each one that was held on the
  `low_days` mornings before, leaving out those with fewer than `low_after` results or before a reset.
- A history's recent low, and the low that each revision names, are the ones that step 7 gives.
- On a day with an override, the handicap is the committee's. Its first day has a revision that says so.
- Every card dated before the morning asked for is scored once, by the handicap held on the morning
  that it was played. One day's cards count in the order given.
- A hole counts as the lower of the strokes taken and its cap, or as its cap if it was picked up. The
  cap is its par, its strokes and `hole_cap`, and at least 1.
- Every round is in just one result, or is waiting for one. The recent results are the latest.
- A new result brings a revision next morning, unless that day has an override or there are too few
  results. It's the braked average of the best recent results, and it lists just those as counting.
  A brake never raises a handicap.
- **A target is true of a real card.** If a player's only card that day has all of the course's holes,
  then the next morning's replay raises their handicap just when its adjusted score is above the
  target. With "any score" it never rises, and with "no score is low enough" it always does. A target
  says nothing about a day with two rounds, or a card with holes left out.
- A `Club` replays just the cards and overrides that it accepted under that player's name. One that
  was given its members has just those players, and accepts nothing for anyone else.

These are only tested:
- That rules.stet says what this page does. The code is also compared with worked examples, and with a
  separate plain model on made-up seasons, morning by morning.
- The defaults, including every row of the usual picks.
- Which brake and which cuts a revision names, and which of two equal results is shown as counting.
- That a club accepts good cards, overrides and members, that it refuses a blank or repeated member,
  and which spellings are the same name.
- Reading the files, including that no row is lost, printing the reports and the command itself. The
  proofs start at a `Club` and stop at a `History` or a `Target`.

Numbers are checked against their ranges as they're read. Overflow and indexes are checked at run
time, and it isn't proved that a replay always returns. A million cards take about 2 seconds and
500 MB with the usual formula. A `hole_cap` or `recent` in the hundreds makes that several times slower.
