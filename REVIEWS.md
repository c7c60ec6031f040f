# Reviews

## 2027-01-09, at c66af77
One bug, which touches few names. Below, Flat and Nine are the courses in TICKET.md, dates are in 2026,
and the formula is the usual one.

### Bugs
1. **A Turkish name in capitals starts a second record.** The club has no `members`. `Yılmaz` (with a
   dotless ı) scores 92 on Flat on May 1, 2 and 3, and `YILMAZ` scores 85 on May 4.
   - Right: `list` on June 1 has one player, with 12.0 and 4 rounds, as it does for `Muller` and
     `MULLER`. NOTES.md says that names match whatever their case, and its rule 8 that every card is
     counted under the right golfer, or the file is refused.
   - Seen: exit 0 and two players, Yılmaz with 18.0 and 3 rounds, and YILMAZ with none and 1 round.
     An override for `YILMAZ` misses her too, and `İpek` and `ipek` split in the same way. With
     `members`, the card is refused as a stranger's.

### For the owner to decide
README.md or NOTES.md allows each of these, but they could hurt a player. In the first four, Ann has
cards of 92 on May 1, 2 and 3, and holds 18.0.
- **A partial round waits for ever.** A 36 on Nine from 2016 joins her 44 on May 9, earns a cut of
  2.0, and takes her to 5.0. Should an old one expire?
- **An invisible character splits a record,** unless there are `members`. Her 85 on May 4, with U+200B
  or U+200E pasted after the name, leaves her on 18.0 and not 12.0. `list` has two lines that read "Ann".
- **A card that's pasted twice earns its cut twice,** with no warning. An 80 on May 4 gives 5.0, or 4.0
  if it's repeated.
- **A target can fail afterward** (the open question in NOTES.md). She's told 91 on May 4 and makes it,
  but goes up to 19.0 once -1 is entered for that day. An earlier card that's handed in late can also
  put her above the handicap that she was told she'd keep.
- **A starting handicap that's too low holds a newcomer down.** After a one-day override of 10.0 on
  January 1, twenty rounds of 96 in May give 15.0. With a `low_after` of 20 they give 24.0.
- **One card for a later round makes everyone else "no return",** even if it's dated in the future.
  And if the first round is called off but left in `dates`, nobody is placed.
- **An entry in `conditions` covers one set of tees.** With +3 for Flat only, the same 85 that day is
  worth 10.0 there and 13.0 from a second set of tees with the same rating.
- **Nothing checks a rating against its par.** If Nine is given its 18-hole rating of 72, two 46s take
  an 18.0 player to -55.0. README.md doesn't say that a rating is for just the holes listed.

### What was tried, and was right
- 3,000 made-up clubs, against a model in exact fractions that was written for this review. Each line
  of figures in `list`, `show`, `history` and `results` agreed. They had odd formulas, short courses,
  partial rounds, overrides, resets, conditions, both formats, 36-hole days and respelled names.
- Files with a byte-order mark, CR LF, another encoding, ditto marks, repeated keys, nulls, and odd
  numbers and dates; empty, doubled and piped files; a full disk; time zones; the calendar's two ends;
  and extreme slopes, ratings and caps. Nothing panicked. A file that's cut inside its last score
  (10 to 1) is accepted, but nothing could tell it from a real one.
- The library, with conditions added before and after the cards, and to a copy of a club.
- A million cards: `list` took 3 s, also with 500,000 conditions, 8 s with 250,000 players, and 12 s
  with 100,000 overrides. It took 13 s with a `recent` of 200, and 36 s when all of each player's 1,000
  rounds were recent. `results` took 5 s, and 1 s for 200,000 players who all tied.

## 2027-01-09, a second review, at c74c518
This one looked where the review above didn't, and uses the same courses, year and formula. It found no
wrong figure, and one bug of speed. The code hasn't changed, so the bug above is still open.

### Bugs
1. **`list` takes minutes for a very large club that turns the hole cap off.** The way to do that is
   `"formula": {"hole_cap": 999}`. Each player has 25 weekly cards on Flat from January 1, each within
   4 strokes of their own usual score, which is from 80 to 100. The report is for a morning after the last.
   - Right: seconds. README.md says that a million cards take 2 to 3, and that a `hole_cap` in the
     hundreds makes that "several times slower". No hole here reaches even the usual cap, and the
     output is the same with either setting.
   - Seen: 50 to 80 times slower. A club of ordinary size only waits some seconds.

     | Players | Cards | `hole_cap` 2 | `hole_cap` 999 |
     |-|-|-|-|
     | 1,000 | 25,000 | 0.1 s | 7 to 9 s |
     | 10,000 | 250,000 | 1.1 s | 60 s |
     | 40,000 | 1,000,000 | 3.7 s | 226 s |

### For the owner to decide
Nothing that's written rules these out, but they could hurt a player. Unless it says otherwise, Ann has
cards of 92 on May 1, 2 and 3, and holds 18.0. Cup is a medal on Flat on May 9.
- **A late card can change who won.** Ann's 88 wins Cup on -1, ahead of Bo, who holds 10.0 and scores
  82. Then her ordinary 85 from May 4 is handed in. The sheet now has Bo first and Ann on +5, with
  nothing to say that it changed. Should a club be able to close a competition?
- **A course that's rated again rewrites the past.** Change Flat's rating to 70.0, and her old cards
  give 20.0. Old sheets are scored again too. README.md doesn't say to add it under a new name.
- **In a Stableford, `-` avoids a cut that `x` earns.** Ann takes 5 on the first 6 holes and 4 on the
  next 11, and has 45 points either way. With `x` on the last her new handicap is 7.0. With `-` the
  card waits as a partial round, and she keeps 18.0.
- **A row that's pasted twice on a 36-hole day becomes the second round.** Ann and Bo both hold 10.0.
  Her one 80, repeated, wins on -4 from his 80 and 82, with no warning.
- **A heading that's nearly `competition` drops every entry.** With `Competitions`, or a no-break space
  after the word, `results` exits 0 with "No cards have been entered", just as if there were none.
- **A card that's all `-` refuses the whole file,** such as one for an entrant who never started. The
  message is clear, but neither README.md nor NOTES.md gives this rule.
- **Some more spellings match, or don't, against what a club might expect.** Without `members`, `Weiß`
  and `Weiss` are one player, so his 85 on May 4 takes her from 18.0 to 12.0. With `members`, the club
  can't have both. `Νίκος` and `ΝΙΚΟΣ` are two players, since Greek capitals drop the accent, and so are
  `O'Neil` and `O‘Neil` or `OʼNeil`, and `Smith-Jones` with a plain and a no-break hyphen.
- **Name order puts accented letters last,** so Émile comes after Zoe.

### What was tried, and was right
- The words in `history` and `show`, which README.md lists as only tested. On 1,000 made-up players,
  about 10,000 revisions named the right rounds, average, brake, low and cuts (287 of them), and the
  two commands agreed. "Not counted yet" had the right number. Shuffling the days in the file and
  mixing in another player's cards changed nothing.
- The club's JSON with the wrong kind of value in about 20 places, a handicap of 12.35, `"+2.0"`, 1e300
  or NaN, the largest counts, and a million nested lists. Each was refused or read rightly.
- A byte-order mark before a `competition` column, a blank line above the header, stray quotes, Unicode
  line separators in a note, and accents typed as two characters. Escape codes in a name or a reason
  aren't passed to the terminal.
- Players called `help` and `-Ann`, an argument that isn't UTF-8, `--on` before the command, a file
  reached through a link, a loop of links, a folder, the program's own output as its scores, and a
  closed standard output.
- README.md's library example builds and runs. In the library, a refused entry leaves no new player
  behind, and a refused file leaves the caller's copy of the club as it was.
