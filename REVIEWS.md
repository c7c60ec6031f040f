# Reviews

## 2027-01-09, at c66af77
One bug, which touches few names. Below, Flat and Nine are the courses in TICKET.md, dates are in 2026,
and the formula is the usual one.

### Bugs
1. **A Turkish name in capitals starts a second record.** The club has no `members`. `Yılmaz` (with a
   dotless ı) scores 92 on Flat on May 1, 2 and 3, and `YILMAZ` scores 85 on May 4.
   - Right: `list` on June 1 has one player, with 12.0 and 4 rounds, as it does for `Muller` and
     `MULLER`. NOTES.md says that names match whatever their case, and its rule 8 that every card is
     counted under the right golfer, or the file is refused.
   - Seen: exit 0 and two players, Yılmaz with 18.0 and 3 rounds, and YILMAZ with none and 1 round.
     An override for `YILMAZ` misses her too, and `İpek` and `ipek` split in the same way. With
     `members`, the card is refused as a stranger's.

### For the owner to decide
README.md or NOTES.md allows each of these, but they could hurt a player. In the first four, Ann has
cards of 92 on May 1, 2 and 3, and holds 18.0.
- **A partial round waits for ever.** A 36 on Nine from 2016 joins her 44 on May 9, earns a cut of
  2.0, and takes her to 5.0. Should an old one expire?
- **An invisible character splits a record,** unless there are `members`. Her 85 on May 4, with U+200B
  or U+200E pasted after the name, leaves her on 18.0 and not 12.0. `list` has two lines that read "Ann".
- **A card that's pasted twice earns its cut twice,** with no warning. An 80 on May 4 gives 5.0, or 4.0
  if it's repeated.
- **A target can fail afterward** (the open question in NOTES.md). She's told 91 on May 4 and makes it,
  but goes up to 19.0 once -1 is entered for that day. An earlier card that's handed in late can also
  put her above the handicap that she was told she'd keep.
- **A starting handicap that's too low holds a newcomer down.** After a one-day override of 10.0 on
  January 1, twenty rounds of 96 in May give 15.0. With a `low_after` of 20 they give 24.0.
- **One card for a later round makes everyone else "no return",** even if it's dated in the future.
  And if the first round is called off but left in `dates`, nobody is placed.
- **An entry in `conditions` covers one set of tees.** With +3 for Flat only, the same 85 that day is
  worth 10.0 there and 13.0 from a second set of tees with the same rating.
- **Nothing checks a rating against its par.** If Nine is given its 18-hole rating of 72, two 46s take
  an 18.0 player to -55.0. README.md doesn't say that a rating is for just the holes listed.

### What was tried, and was right
- 3,000 made-up clubs, against a model in exact fractions that was written for this review. Each line
  of figures in `list`, `show`, `history` and `results` agreed. They had odd formulas, short courses,
  partial rounds, overrides, resets, conditions, both formats, 36-hole days and respelled names.
- Files with a byte-order mark, CR LF, another encoding, ditto marks, repeated keys, nulls, and odd
  numbers and dates; empty, doubled and piped files; a full disk; time zones; the calendar's two ends;
  and extreme slopes, ratings and caps. Nothing panicked. A file that's cut inside its last score
  (10 to 1) is accepted, but nothing could tell it from a real one.
- The library, with conditions added before and after the cards, and to a copy of a club.
- A million cards: `list` took 3 s, also with 500,000 conditions, 8 s with 250,000 players, and 12 s
  with 100,000 overrides. It took 13 s with a `recent` of 200, and 36 s when all of each player's 1,000
  rounds were recent. `results` took 5 s, and 1 s for 200,000 players who all tied.
