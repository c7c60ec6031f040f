// The reports of a club whose formula has none of the usual numbers, so that a report can't get by
// with a default. main.tests has the example club's.
import ./handicap/committee { Override, Overrides }
import ./handicap/formula { Count, Cut, Formula, Pick }
import ./handicap/model { modeled }
import ./handicap/samples { date, flat, flat_card, heath, override_of }
import ./handicap/seasons { Season, courses, season_days, season_from }

const unusual = Formula {
  standard_slope: 100,
  maximum: 30.0,
  recent: 2,
  picks: [Pick { results: 1, best: 1, adjustment: 0.5 }, Pick { results: 2, best: 2 }],
  percent: 90,
  cuts: [],
  low_days: 10,
  hard_cap: 4.0,
}

// Ann plays Flat once a day, from day 0 on.
fn club_with(over_pars: [Int], overrides: [Override] = []) -> Club {
  var club = Club.new(unusual)
  club.add_course(flat())
  club.add_course(heath())
  for day, over_par in over_pars {
    club.add_card("Ann", date(day), "Flat", flat_card(day, over_par).scores)
  }

  for each in overrides { club.add_override("Ann", each) }
  club
}

test "show goes by the club's percent and standard slope" {
  // On Flat, 17.9 × 113 ÷ 100 is 20.2. On Heath, 17.9 × 128 ÷ 100 - 0.7 is 22.2.
  expect show(club_with([20, 25, 9]), "Ann", date(2)) == """
    Ann holds 17.9 on the morning of 2026-01-03.
    Revised on 2026-01-03: best 2 of 2 at 90% is 17.9.

    Round  Date        Course  Holes  Held  Adjusted  Differential  Result  Cuts  Counts as
        1  2026-01-01  Flat       18  none        92          17.7    17.7             17.7
        2  2026-01-02  Flat       18  16.4        97          22.1    22.1             22.1

    Course  Par  Playing handicap  To keep it
    Flat     72                20  92 or better
    Heath    72                22  94 or better

    Not counted yet: 1 card dated 2026-01-03 or later.

    """
}

test "history goes by the club's percent, and names the hard cap" {
  expect full_history(club_with([10, 40, 9]), "Ann", date(2)) == """
    History of Ann to the morning of 2026-01-03

    Round  Date        Course  Holes  Held  Adjusted  Differential
        1  2026-01-01  Flat       18  none        82           8.8
        2  2026-01-02  Flat       18   8.4       112          35.4

    From        Handicap  Rounds counted  How
    2026-01-02       8.4  1               best 1 of 1 at 90% plus 0.5 is 8.4
    2026-01-03      12.4  1 2             best 2 of 2 at 90% is 19.9, held by the hard cap above a low of 8.4

    Not counted yet: 1 card dated 2026-01-03 or later.

    """
}

test "the maximum is named, whether it holds back results or the committee's figure" {
  expect full_history(club_with([40], [override_of(-2, -2, 40.0)]), "Ann", date(1)).ends_with("""
    From        Handicap  Rounds counted  How
    2025-12-30      40.0                  set by the committee
    2025-12-31      30.0                  the committee's figure, until there are enough results, held to the maximum
    2026-01-02      30.0  1               best 1 of 1 at 90% plus 0.5 is 32.4, held to the maximum

    """)
}

test "a player is told when no score is low enough" {
  // Today is the override's last day. Even 18 holes in one would bring a handicap of -11.6.
  club = club_with([20, 25], [override_of(2, 2, -30.0)])
  expect list(club, date(2))
    .ends_with("Ann        -30.0  -30.0       2  Flat         no score is low enough\n")
  expect show(club, "Ann", date(2)).ends_with("""
    Flat     72               -34  no score is low enough
    Heath    72               -39  no score is low enough

    """)
}

test "a player with no handicap is told what they're waiting for" {
  var club = club_with([])
  club.add_card("Ann", date(0), "Flat", flat_card(0, 9, holes: 9).scores)
  expect list(club, date(1))
    .ends_with("Ann         none  none       1  Flat         no handicap yet\n")
  expect show(club, "Ann", date(1)) == """
    Ann has no handicap on the morning of 2026-01-02.
    The first comes after 1 result.

    Round  Date        Course  Holes  Held  Adjusted  Differential   Result  Cuts  Counts as
        1  2026-01-01  Flat        9  none        45           8.0  waiting

    """
}

test "there are no empty tables before a player's first round" {
  club = club_with([20, 20])
  note = "\nNot counted yet: 2 cards dated 2026-01-01 or later.\n"
  expect full_history(club, "ann", date(0)) == "History of Ann to the morning of 2026-01-01\n{note}"
  expect show(club, "ann", date(0)).ends_with("The first comes after 1 result.\n{note}")
}

test "the low goes back as far as the club says" {
  // 8.4 is last held on day 1.
  club = club_with([10, 40])
  expect list(club, date(10)).contains("Ann         12.4  8.4  ")
  expect list(club, date(11)).contains("Ann         12.4  12.4  ")
}

test "list counts every player's later cards" {
  var club = club_with([20, 20])
  club.add_card("Bo", date(5), "Flat", flat_card(5, 9).scores)
  expect list(club, date(0)).ends_with("Not counted yet: 3 cards dated 2026-01-01 or later.\n")
}

test "the committee's reason can't send escapes to the terminal" {
  club = club_with([], [Override { ..override_of(0, none, 9.0), reason: "a\u{1b}c" }])
  expect show(club, "Ann", date(0)).contains("set by the committee (a\u{fffd}c).")
}

// Three sixes are joined around two full rounds, three results earn a cut on the same day, and two
// short rounds are left waiting.
fn busy_club() -> Club {
  var club = Club.new(Formula {
    picks: [Pick { results: 1, best: 1, adjustment: -0.1 }, Pick { results: 4, best: 2 }],
    cuts: [Cut { margin: 2.0, cut: 0.3 }, Cut { margin: 9.0, cut: 0.5 }],
  })

  club.add_course(flat())
  cards = [
    flat_card(0, 20),
    flat_card(1, 3, holes: 6),
    flat_card(2, 4, holes: 6),
    flat_card(3, 16),
    flat_card(3, 10),
    flat_card(3, 5, holes: 6),
    flat_card(4, 1, holes: 4),
    flat_card(5, 2, holes: 5),
  ]
  for card in cards { club.add_card("Ann", card.date, "Flat", card.scores) }
  club
}

test "show has every round that's joined or waiting, and the total of the cuts" {
  expect show(busy_club(), "Ann", date(6)).contains("""
    Round  Date        Course  Holes  Held  Adjusted  Differential   Result  Cuts  Counts as
        1  2026-01-01  Flat       18  none        92          20.0     20.0   1.1
        4  2026-01-04  Flat       18  19.9        88          16.0     16.0   1.1
        5  2026-01-04  Flat       18  19.9        82          10.0     10.0   1.1        8.9
        2  2026-01-02  Flat        6  19.9        27           3.0   joined
        3  2026-01-03  Flat        6  19.9        28           4.0   joined
        6  2026-01-04  Flat        6  19.9        29           5.0     12.0   1.1       10.9
        7  2026-01-05  Flat        4   9.9        17           1.0  waiting
        8  2026-01-06  Flat        5   9.9        22           2.0  waiting

    """)
}

test "history names each cut that was earned, even by a result that doesn't count" {
  expect full_history(busy_club(), "Ann", date(6)).ends_with("""
    From        Handicap  Rounds counted  How
    2026-01-02      19.9  1               best 1 of 1 less 0.1 is 19.9
    2026-01-05       9.9  5 2+3+6         best 2 of 4 is 9.9; round 4 earned a cut of 0.3; round 5 earned a cut of 0.5; round 2+3+6 earned a cut of 0.3

    """)
}

// Ann plays Flat twice on day 1, off 20.0. Her first round earns a cut.
fn club_with_a_cut(recent: Count) -> Club {
  var club = Club.new(Formula { recent, picks: [Pick { results: 1, best: 1 }] })
  club.add_course(flat())
  for card in [flat_card(0, 20), flat_card(1, 8), flat_card(1, 20)] {
    club.add_card("Ann", card.date, "Flat", card.scores)
  }

  club
}

test "history names a cut that's earned on the eve of an override" {
  var club = club_with_a_cut(20)
  club.add_override("Ann", override_of(2, 4, 15.0))
  expect full_history(club, "Ann", date(9)).ends_with("""
    2026-01-03      15.0                  set by the committee; round 2 earned a cut of 2.0
    2026-01-06       6.0  2               best 1 of 3 is 6.0

    """)
}

test "history names a cut whose result drops out the same day" {
  expect full_history(club_with_a_cut(1), "Ann", date(9))
    .ends_with("18.0  3               best 1 of 1 is 18.0; round 2 earned a cut of 2.0\n")
}

// Makes cuts easy to earn, and has every card played on one of four days, so that some results drop
// out at once. Overrides start on the morning after one of those days, and on another.
fn crowded(take season: Season) -> Season {
  season.formula.cuts.push(Cut { margin: 0.0, cut: 0.1 })
  for at, edit card in season.cards { card.date = date(at % 4 * 10) }
  season.overrides = Overrides.new()
  for first in [11, 20] { season.overrides.add(override_of(first, first + 1, 30.0)) }
  season
}

test "history names just the cuts that were earned, each on the morning after" (seed: u32) {
  season = if each(true, false) { crowded(season_from(seed)) } else { season_from(seed) }
  if season.cards.is_empty() { return }

  var club = Club.new(season.formula)
  for course in courses() { club.add_course(course) }
  for card in season.cards {
    club.add_card("Ann", card.date, card.course.name, card.scores)
  }

  for each in season.overrides.all { club.add_override("Ann", each) }
  for entry in season.entries {
    club.add_conditions(entry.course.name, date(entry.day), entry.adjustment)
  }

  var named = List<Text>()
  for line in full_history(club, "Ann", date(season_days)).lines() {
    for remark in line.split(';').list()[1..] { named.push("{line.cut(' ').0}{remark}") }
  }

  earned = modeled(season, season_days).cuts.map(cut => {
    rounds = cut.rounds.map(round => "{round}").join("+")
    "{date(cut.day + 1)} round {rounds} earned a cut of {Tenths.units(cut.tenths)}"
  })

  expect named == earned
}

test "show has the conditions of rounds that are joined or waiting" {
  var club = busy_club()
  for (day, adjustment) in [(1, 3), (2, 0), (5, -1)] {
    club.add_conditions("Flat", date(day), adjustment)
  }

  expect show(club, "Ann", date(6)).contains("""
    Round  Date        Course  Holes  Held  Adjusted  Conditions  Differential   Result  Cuts  Counts as
        1  2026-01-01  Flat       18  none        92                      20.0     20.0   1.1
        4  2026-01-04  Flat       18  19.9        88                      16.0     16.0   1.1
        5  2026-01-04  Flat       18  19.9        82                      10.0     10.0   1.1        8.9
        2  2026-01-02  Flat        6  19.9        27          +3           2.0   joined
        3  2026-01-03  Flat        6  19.9        28                       4.0   joined
        6  2026-01-04  Flat        6  19.9        29                       5.0     11.0   1.1        9.9
        7  2026-01-05  Flat        4   9.4        17                       1.0  waiting
        8  2026-01-06  Flat        5   9.4        22          -1           2.3  waiting

    """)
}

test "a table only has the conditions if one of its own rounds does" {
  var club = club_with([20, 25, 9])
  club.add_conditions("Flat", date(0), 1)
  expect show(club, "Ann", date(2)).contains("Conditions")
  expect not show(club, "Ann", date(3)).contains("Conditions")
  expect full_history(club, "Ann", date(3)).contains("Conditions")
}
