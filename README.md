# Club Handicap History

This program works out the handicaps of a golf club's players from their scorecards.

A handicap is a number that says how many extra strokes a golfer gets, so that weak and strong players
can compete on level terms. Someone who holds 18.0 gets about one a hole, and someone who holds 0,
which is called scratch, gets none. It comes from the best of their recent rounds, so it moves as they
play.

You give the program two files: one describes the club, and the other has the scores. It goes through
every round in order of date, and tells you each player's handicap, the rounds behind it, and the
score that they need next time to keep it. It can also score the club's competitions. It stores
nothing, so to correct a mistake, you edit the file and run it again. It's a small command on top of
[a library](#the-library), both written in Stet.

## Listing a club's handicaps
First describe your course in a JSON file. This one is
[example/first-club.json](example/first-club.json):

```json
{
  "courses": [
    {
      "name": "Park", "rating": 72.0, "slope": 113,
      "pars": [4, 4, 3, 5, 4, 4, 3, 4, 5, 4, 3, 4, 5, 4, 4, 3, 5, 4],
      "stroke_indexes": [7, 3, 15, 11, 1, 9, 17, 5, 13, 8, 16, 2, 12, 6, 10, 18, 14, 4]
    }
  ]
}
```

All of those numbers are on the course's scorecard. The rating is what a scratch golfer should score,
and the slope says how much harder the course is for everyone else, with 113 as the standard. A hole's
par is the strokes that it should take, and its stroke index ranks it from the hardest, which is 1.

Then list the rounds in a CSV file, which any spreadsheet can save. Each row is one player's card, with
the strokes that they took at each hole. This one is [example/first-scores.csv](example/first-scores.csv):

```csv
date,player,course,scores
2026-05-02,Ann,Park,5 5 4 6 6 5 4 5 6 5 4 6 6 5 5 4 6 5
2026-05-09,Ann,Park,5 6 4 6 6 5 4 6 6 5 4 6 6 6 5 4 6 5
2026-05-09,Bo,Park,6 6 5 7 6 6 4 6 7 6 5 6 7 6 5 4 7 6
2026-05-16,Ann,Park,5 6 4 6 6 5 4 5 6 5 4 6 6 5 5 4 6 6
```

In the project's top folder, build the command, and ask for the handicaps on the morning of June 1:

```sh
stet build -o tmp/handicap
tmp/handicap list example/first-club.json example/first-scores.csv --on 2026-06-01
```

```text
Handicaps on the morning of 2026-06-01

Player  Handicap   Low  Rounds  Last course  To keep it
Ann         18.0  18.0       3  Park         91 or better
Bo          none  none       1  Park         no handicap yet
```

Ann's best round was a 92, which is 20 over the rating. With only three rounds, 2.0 is taken off that,
so she holds 18.0. Low is the lowest handicap that she has held in the last year, which limits how far
she can rise. If she scores 91 or better at Park that day, her handicap won't go up. Bo has no handicap
yet, because that takes three rounds.

As more rounds are played, add their rows and run the command again. Without `--on`, it reports on
this morning.

## Explaining a handicap
`show` explains the handicap that one player holds. This example's club has two courses and a formula
of its own:

```sh
tmp/handicap show example/club.json example/scores.csv Bo --on 2026-07-01
```

```text
Bo holds 17.8 on the morning of 2026-07-01.
Revised on 2026-05-31: best 2 of 5 is 17.8.

Round  Date        Course  Holes  Held  Adjusted  Differential  Result  Cuts  Counts as
    1  2026-03-14  Heath      18  none        99          24.5    24.5   1.0
    2  2026-03-28  Heath      18  none       102          27.1    27.1   1.0
    3  2026-04-11  Heath      18  none        98          23.6    23.6   1.0       22.6
    4  2026-05-02  Heath      18  22.6       100          25.3    25.3   1.0
    5  2026-05-30  Heath      18  22.6        87          13.9    13.9   1.0       12.9

Course  Par  Playing handicap  To keep it
Heath    72                19  any score
Meadow   34                 8  any score
```

The adjusted score is the round's total once any disastrous hole has been capped, and the differential
is how far that is above the rating, allowing for the slope. Bo's last round was so good that it earned
a cut, which took 1.0 off each of his results. His handicap is the average of the two under "Counts as".
His playing handicap is the extra strokes that he gets on each course, and "any score" means that no one
round could put him up.
[The seven steps](#how-a-handicap-is-worked-out) below give the details.

`history` lists all of one player's rounds, and every handicap that they've held:

```sh
tmp/handicap history example/club.json example/scores.csv Ann --on 2026-07-01
```

A fourth command, `results`, prints the result sheet of a [competition](#competitions).

## Limits that might surprise you
- **Changing a course's rating scores its old cards again,** which changes past handicaps. So when a
  course is rated again, add it under a new name, and use that name on the new cards.
- **A card that's handed in late, but is dated before a competition, can change its sheet,** and even
  its winner. That's because it changes the handicap that the player held on the day.
- **A card with `-` for every hole refuses the whole file.** Leave out a player who never started.
- **A misspelled `competition` heading is just an extra column,** so no cards are entered, and there's
  no warning. They all count as ordinary play.
- **Accented letters sort after z,** so Émile is listed after Zoe. **The letter ß matches ss,** so Weiß
  and Weiss are one player.

## The fine print
### The command
`list`, `show` and `history` report on the morning of `--on`, or of today, so they leave out that
day's cards. "To keep it" is the highest adjusted score, in one round that day, that won't raise the
handicap.

The exit code is 1 for a mistake in a file or an unknown player or competition, 2 for a bad option or
a file that can't be read, and 3 if the output couldn't be written.

### The scores file
The first line names the columns `date`, `player`, `course` and `scores`. An optional column,
`competition`, enters a card in one, and any other columns are ignored. A card has an entry for each
hole, separated by spaces. That's the strokes taken, or `x` if the player picked up without finishing
the hole, or `-` if they didn't play it. One bad row refuses the whole file, and the message gives its
line.

A row is one line, so **a cell can't span lines**, even if it's quoted or in an extra column. A line
break in a cell refuses the file, and so does a bare `"` as a ditto mark, which CSV writes `""""`.
Below the header, a row whose cells are all empty or white space is skipped, but counts as a line.

**A row that repeats an earlier one exactly refuses the file,** and the message gives both lines. That
takes every cell to be the same, extra columns included. Rows that differ in any way are two rounds,
so a tee time in an extra column lets a true repeat in, and a copy that's been edited isn't caught.

### The club's file
[example/club.json](example/club.json) is a fuller example. Only `courses` is needed.
- Each of the `courses` has a `name`, `rating`, `slope`, `pars` and `stroke_indexes`, for 1 to 18 holes.
  **A rating is for just the holes listed,** so it's about 36 for nine. The club is refused if a
  course's rating differs from its total par by more than one stroke for each hole, even if nobody
  has played it.
- `members` is a list of names. Each is in `list`, spelled that way, even with no cards. A card or an
  override for anyone else is refused, so an empty list admits nobody. A blank member is refused, and so
  are two that match. Without `members`, any new name is a new player.
- `overrides` are handicaps that the club's committee sets by hand. Each has a `player`, a `handicap`
  and a first day, `from`. It may have a last day, `until`, a `reason`, and `resets_low` (see step 7),
  which is false by default.
- `competitions` are described [below](#competitions).
- `conditions` allow for [the day's conditions](#the-days-conditions).
- `formula` has any of the settings below. Their defaults follow the World Handicap System, apart
  from `low_after`.

### Names
The names of players, courses and competitions match whatever their case or the space around them,
and ’ matches '. `I`, `i`, `İ` and `ı` are one letter, and ß is ss. These invisible characters count as
if they weren't there: U+00AD, U+200B to U+200F, U+202A to U+202E, U+2060 to U+2069, and U+FEFF.
**Other differences, such as an accent or another kind of hyphen, make another name,** and `members`
is the way to catch them.

## How a handicap is worked out
Handicaps are in whole tenths, and are negative for a player who is better than scratch. **There is
one rounding rule: to the nearest, with a half going to the higher number.** So 12.25 becomes 12.3,
and -1.25 becomes -1.2. The names in these steps are the settings of the club's `formula`, and their
defaults are in parentheses.

1. **Playing handicap.** Take the handicap held that morning × holes ÷ 18 × slope ÷ `standard_slope`
   (113), add the rating less par, and round to whole strokes. They're dealt out by stroke index.
2. **Adjusted score.** No hole counts for more than its par, its strokes and `hole_cap` (2).
   That's its cap, which is at least 1, and a hole that was picked up counts as its cap.
3. **Differential.** This is (adjusted score - rating) × `standard_slope` ÷ slope, rounded. For some of
   a course's holes, the rating is their par plus their even share of the rating less par. The
   day's adjustment × holes played ÷ 18 is added to the rating before anything is rounded.
4. **Results.** A round of 18 holes is a result. Shorter ones wait until they add up to 18 holes or
   more, and then their total differential × 18 ÷ holes, rounded, is one result.
5. **Cuts.** A result that beats the morning's handicap by a `margin` in `cuts` takes that entry's
   `cut` off every recent result (1.0 for a margin of 7.0, and 2.0 for 10.0). No cut is earned
   against a handicap that came from the committee.
6. **Average.** Of the `recent` (20) latest results, `picks` says how many of the best are averaged,
   and what's then added (the table below). The average is taken at `percent` (100), and rounded.
7. **Brakes.** The recent low is the lowest handicap held on the last `low_days` (365) mornings. Of a
   rise beyond `soft_cap` (3.0) above it, `soft_percent` (50) is kept, rounded. No handicap is more
   than `hard_cap` (5.0) above it, or above `maximum` (54.0).
   - From the first day of an override with `"resets_low": true`, the mornings before that day no
     longer count toward the low, even after it has ended.
   - A morning only counts if the player had at least `low_after` (0) results by then, whoever set
     the handicap. That can be from 0 to `recent`, and the World Handicap System uses 20.
   - A morning has to pass both. While no morning counts, the low is "none", and only `maximum`
     brakes a rise.

The new handicap is held from the next morning. An override replaces it for the days that it covers.
[NOTES.md](NOTES.md) has the finer points.

These are the usual `picks`. Fewer than 3 results give no handicap.

| Recent results | 3 | 4 | 5 | 6 | 7-8 | 9-11 | 12-14 | 15-16 | 17-18 | 19 | 20 |
|-|-|-|-|-|-|-|-|-|-|-|-|
| The best that are averaged | 1 | 1 | 1 | 2 | 2 | 3 | 4 | 5 | 6 | 7 | 8 |
| Added | -2.0 | -1.0 | 0 | -1.0 | 0 | 0 | 0 | 0 | 0 | 0 | 0 |

A club writes its own as a list in rising order, such as `[{"results": 3, "best": 1, "adjustment":
-2.0}, {"results": 7, "best": 2}]`. Each applies from its number of `results` until the next.

## The day's conditions
If a course played harder or easier than usual, the club can say so:

```json
"conditions": [{"date": "2026-05-09", "course": "Flat", "adjustment": 2}]
```

The `adjustment` is the whole strokes, from -1 to 3, by which 18 holes played harder. Every card with
that date and course gets it in step 3, so joined results, cuts and averages all follow from it. Each
of a set of joined rounds has its own, or none. It doesn't alter that day's playing handicaps, hole
caps or adjusted scores, or the strokes and scores of that day's competition rounds. "To keep it"
allows for an entry for the report's own day, but promises nothing about one that's made later, which
counts like any other.

If a round in a table of `show` or `history` has an adjustment, that table has a column for it:

```text
Round  Date        Course  Holes  Held  Adjusted  Conditions  Differential
    1  2026-05-09  Flat       18  none        85          +2          11.0
    2  2026-05-10  Flat       18  none        85                      13.0
```

Entries can be in any order, and for days when nobody played. An adjustment of 0 counts and prints as
none. The club is refused for an unknown course, any other adjustment, a missing or unknown field, or
two entries for one course on one date, even if they agree.

## Competitions
A competition is either a medal, which is won by the fewest strokes after handicaps, or a Stableford,
which is won by the most points. `results` prints its sheet. It counts every card that's been entered,
even one that's dated today or later, so it refuses `--on`. This is the sheet for
[example/cup-club.json](example/cup-club.json) and [example/cup-scores.csv](example/cup-scores.csv):

```sh
tmp/handicap results example/cup-club.json example/cup-scores.csv "May Medal"
```

```text
May Medal: medal on 2026-05-09
Allowance: 95%. Rounds so far: 1 of 1.

      Place  Player  Division  Place in it  Held  Strokes  Gross   Net  Total  Countback  New handicap
          1  Bo             2            1  17.8       18     91    +1     +1  last 9             17.8
          2  Ann            1            1   9.2        9     82    +1     +1                      8.4
          3  Cy             2            2  30.0       29    105    +4     +4                     30.0
no handicap  Di          none         none  none     none     96  none   none                     none
  no return  Ed             1         none   6.1        6   none  none   none                      6.1
```

Each round so far has the four columns from Held to Net (or Points), with `-` if it was missed.
Gross is the strokes taken, and Net is the score against par once the player's extra strokes are taken
off. Countback is the tie-break by which a player beat the next place down, and the new handicap is
the one held on the morning after the last round so far.

Each of the club's `competitions` has a `name`, and a `format`, which is `medal` or `stableford`. Its
`dates` has one for each round, in order, so a 36-hole day appears twice. Its `courses` names the tees
that may be played, which must all have the same number of holes. It may also have an `allowance`,
which is a whole percent from 0 to 100 and is 95 by default, a handicap `limit`, and `divisions`, which
is a strictly rising list of handicaps.

A card is entered by naming the competition in the `competition` column, and a blank there is ordinary
play. Either way it counts toward the handicap alike. A player's entered cards fill that date's rounds
in the order listed. The file is refused for an unknown competition, a date or course that isn't the
competition's, or more cards than that date has rounds. If the club lists no competitions, the column
is ignored.

- **Strokes.** Take the handicap held on that round's morning, or `limit` if that's lower. Work out the
  playing handicap without rounding, apply the allowance, and round once.
- **Scores.** A hole's net is the strokes taken, less its par and the strokes given there, with no cap.
  A medal adds up the nets, and the lowest wins. A Stableford gives each hole 2 points less its net,
  never below 0, and 0 for `x`, and the highest wins. The total is for the rounds so far, which run
  through the last for which anybody has a card.
- **Not placed.** A player who had no handicap for a round that they played is "no handicap".
  Otherwise one who missed a round so far, has a `-` in either format, or has an `x` in a medal, is
  "no return", and a round with such a hole scores "none". They come last, in name order. So in a
  Stableford, **write `x` for a hole that scored nothing.** If a course is shortened for the day, list
  the holes that are played as a course of its own.
- **Ties** go to the better last round so far, and then to its last 9, 6, 3 and 1 holes, or all of them
  where the course has fewer. Players who are still level share the place, in name order, and the next
  place skips: 1, 1, 3.
- **Divisions** go by the handicap held on the first round's morning, before `limit`. With
  `[12.4, 20.4]`, division 1 is up to and including 12.4, division 2 up to 20.4, and division 3 the rest.

## The library
A Stet program can do all of this without the command. The library is in src/handicap, and it uses no
files or clock. This is [example/library.stet](example/library.stet):

```stet
// Prints Ann's handicaps and target, and a competition's places, from the files beside this one.
import time { Date }
import /src/handicap/reading
import /src/handicap/target

const club_json: Str = embed "cup-club.json"
const scores_csv: Str = embed "cup-scores.csv"

fn main() {
  club = reading.with_cards(reading.read_club(club_json), scores_csv)
  history = club.history("Ann", Date { year: 2026, month: 7, day: 1 })
  for revision in history.timeline.revisions {
    Console.print("{revision.date()} {revision.handicap}")
  }

  Console.print("{target.on_course(history, club.course_list()[0])}")
  for line in club.results("May Medal").lines {
    if line.place is some(place) { Console.print("{place.overall} {line.entrant.name}") }
  }
}
```

`stet run example/library.stet` prints the two handicaps that Ann has held, the score that she needs,
and the three players who were placed:

```text
2026-03-22 9.2
2026-05-10 8.4
at_most(80)
1 Bo
2 Ann
3 Cy
```

Everything starts from a `Club`, which `reading` fills from the text of the two files. You can also
make one by `Club.new` or `Club.of_members`, and fill it by `add_course`, `add_card` and
`add_override`. A competition is added by `add_competition`, and its cards by `enter_card` in place
of `add_card`. `add_conditions` takes a course's name, a date and an adjustment, before or after that
day's cards. Only `reading` looks for copies, so a card that's added twice is two rounds.

## What's proved, and what's only tested
Some of the program's rules are proved, which means that the compiler has checked them mathematically,
for every possible club and set of cards. The rest are only tested, which means that they've been tried
on examples.

Once the two files have been read, it's proved that:
- Every handicap is the one that the seven steps give, with each of the player's earlier cards counted
  once.
- Unless the committee has set it, a handicap never rises beyond the club's cap, which is usually 5.0
  above the player's recent low.
- A player who makes the score in "To keep it" doesn't go up, if that's their only round of the day,
  they play every hole, and nothing else in the files changes.
- A competition is scored by the rules above, and nobody is placed below someone whom they beat.

Reading the files, matching differently spelled names and printing the reports are only tested. The
program can't tell whether a believable score was typed in wrongly.

### In detail
The proofs start at a `Club` and stop at the figures that it works out. Every rule about a player,
course or competition relies on the matching of names.

[rules.stet](src/handicap/rules.stet) states the seven steps above, separately from the code. These are
proved of every history that the library returns, whatever the formula, cards, overrides and conditions:
- **Every morning's handicap is exactly the one that those steps give.** So each playing handicap,
  differential, joined result, average and soft cap is rounded once, by the one rule.
- On a day with no override, a handicap is at most `hard_cap` above each one that was held on the
  `low_days` mornings before, leaving out those with fewer than `low_after` results or before a reset.
- The recent low, both today's and the one behind each revised handicap, is the one that step 7 gives.
- On a day with an override, the handicap is the committee's, and the history says so on its first day.
- Every card dated before the morning asked for is scored once, by the handicap held on the morning
  that it was played. One day's cards count in the order given.
- **An entry in `conditions` adjusts every card from its course and day, once, and no other card.** It's
  accepted if, and only if, the club has that course and no entry for it on that date yet.
- **An entry in `conditions` never changes a handicap that was held on or before its date.**
- A hole counts as the lower of the strokes taken and its cap, or as its cap if it was picked up. The
  cap is its par, its strokes and `hole_cap`, and at least 1.
- Every round is in just one result, or is waiting for one. The recent results are the latest.
- After a new result, the handicap is revised the next morning, unless that morning has an override or
  there are too few results. It becomes the braked average of the best recent results, and just those
  are named as counting. A brake never raises a handicap.
- **"To keep it" is right, whatever the hole cap.** The next morning's handicap rises if the adjusted
  score is above it, and not otherwise. With "any score" it never rises, and with "no score is low
  enough" it always does. This is for a player's only round that day, with all of the course's holes
  played. It also supposes that the overrides, the conditions and the player's earlier cards stay as
  they were.
- A player's history comes from just the cards and overrides that were accepted under their name. A
  club with `members` has just those players, and accepts nothing for anyone else.
- A club accepts a course if, and only if, its name is new and not blank, and its rating is within a
  stroke a hole of its par. So on an ordinary day, an adjusted score of one over par for every hole is
  never better than scratch, and one under is never worse.

[competition_rules.stet](src/handicap/competition_rules.stet) does the same for competitions. These are
proved for every sheet that `Club.results` returns:
- It has a line for each player with an entered card, and no other. Their strokes, gross, scores, total,
  division and new handicap, and any reason for not being placed, are the ones that the rules above give.
- **Nobody is placed below, level with or listed after someone whom they beat,** on total or countback.
  A place is one more than the number who beat that player, in the field or in their division, so it
  can't depend on whose card came first. The countback step is the one against the next place down.
  Those who aren't placed come last.
- **Nobody is placed on a card with a hole that they didn't play.**
- **No card or override that's dated after a competition changes anyone's scores or division,** which
  are all that places depend on. Nor do the conditions on its last day or later, though its last day's
  can change the new handicap.
- **An entered card joins the player's cards just as any other does,** and fills their first free round
  on its date. One that's refused changes nothing.

These things are also only tested:
- The two files of rules are meant to say what this page does. To check that, the code is also compared
  with worked examples, and with separate plain models on made-up seasons and competitions.
- The defaults are the ones above, including every row of the usual picks.
- A revision names the right brake and cuts, and the newer of two equal results is shown as counting.
- A club accepts good cards, overrides and members, and refuses a blank or repeated member.
- A club without `members` keeps the formula that it was given, and `list` has every player.
- A club accepts and refuses the right competitions and entries, and players who are level or aren't
  placed are in name order.
- No row of the scores file is lost or counted twice, and an exact copy refuses the file.
- The command's options and exit codes are as above, and a high `hole_cap` doesn't slow it down.
- The commands and the program on this page run, and print what's shown.

Numbers are checked against their ranges as they're read. Overflow and indexes are checked at run
time, and it isn't proved that the library always gives an answer.

## Speed
A million cards take about 3 seconds and 600 MB, whatever the `hole_cap`. A `recent` in the hundreds
makes that several times slower. If all million are entered in one competition, its sheet takes 5 to
12 seconds and up to 1.9 GB.
