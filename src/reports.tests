// The reports of a club whose formula has none of the usual numbers, so that a report can't get by
// with a default. main.tests has the example club's.
import ./handicap/committee { Override }
import ./handicap/formula { Formula, Pick }
import ./handicap/samples { date, flat, flat_card, heath, override_of }

const unusual = Formula {
  standard_slope: 100,
  maximum: 30.0,
  recent: 2,
  picks: [Pick { results: 1, best: 1, adjustment: 0.5 }, Pick { results: 2, best: 2 }],
  percent: 90,
  cuts: [],
  hard_cap: 4.0,
}

// Ann plays Flat once a day, from day 0 on.
fn club_with(over_pars: [Int], overrides: [Override] = []) -> Club {
  var club = Club.new(unusual)
  club.add_course(flat())
  club.add_course(heath())
  for day, over_par in over_pars {
    club.add_card("Ann", date(day), "Flat", flat_card(day, over_par).scores)
  }

  for each in overrides { club.add_override("Ann", each) }
  club
}

test "show goes by the club's percent and standard slope" {
  // On Flat, 17.9 × 113 ÷ 100 is 20.2. On Heath, 17.9 × 128 ÷ 100 - 0.7 is 22.2.
  expect show(club_with([20, 25, 9]), "Ann", date(2)) == """
    Ann holds 17.9 on the morning of 2026-01-03.
    Revised on 2026-01-03: best 2 of 2 at 90% is 17.9.

    Round  Date        Course  Holes  Held  Adjusted  Differential  Result  Cuts  Counts as
        1  2026-01-01  Flat       18  none        92          17.7    17.7             17.7
        2  2026-01-02  Flat       18  16.4        97          22.1    22.1             22.1

    Course  Par  Playing handicap  To keep it
    Flat     72                20  92 or better
    Heath    72                22  94 or better

    Not counted yet: 1 card dated 2026-01-03 or later.

    """
}

test "history goes by the club's percent, and names the hard cap" {
  expect full_history(club_with([10, 40, 9]), "Ann", date(2)) == """
    History of Ann to the morning of 2026-01-03

    Round  Date        Course  Holes  Held  Adjusted  Differential
        1  2026-01-01  Flat       18  none        82           8.8
        2  2026-01-02  Flat       18   8.4       112          35.4

    From        Handicap  Rounds counted  How
    2026-01-02       8.4  1               best 1 of 1 at 90% plus 0.5 is 8.4
    2026-01-03      12.4  1 2             best 2 of 2 at 90% is 19.9, held by the hard cap above a low of 8.4

    Not counted yet: 1 card dated 2026-01-03 or later.

    """
}

test "the maximum is named, whether it holds back results or the committee's figure" {
  expect full_history(club_with([40], [override_of(-2, -2, 40.0)]), "Ann", date(1)).ends_with("""
    From        Handicap  Rounds counted  How
    2025-12-30      40.0                  set by the committee
    2025-12-31      30.0                  the committee's figure, until there are enough results, held to the maximum
    2026-01-02      30.0  1               best 1 of 1 at 90% plus 0.5 is 32.4, held to the maximum

    """)
}

test "a player is told when no score is low enough" {
  // Today is the override's last day. Even 18 holes in one would bring a handicap of -11.6.
  club = club_with([20, 25], [override_of(2, 2, -30.0)])
  expect list(club, date(2))
    .ends_with("Ann        -30.0  -30.0       2  Flat         no score is low enough\n")
  expect show(club, "Ann", date(2)).ends_with("""
    Flat     72               -34  no score is low enough
    Heath    72               -39  no score is low enough

    """)
}

test "a player with no handicap is told what they're waiting for" {
  var club = club_with([])
  club.add_card("Ann", date(0), "Flat", flat_card(0, 9, holes: 9).scores)
  expect list(club, date(1))
    .ends_with("Ann         none  none       1  Flat         no handicap yet\n")
  expect show(club, "Ann", date(1)) == """
    Ann has no handicap on the morning of 2026-01-02.
    The first comes after 1 result.

    Round  Date        Course  Holes  Held  Adjusted  Differential   Result  Cuts  Counts as
        1  2026-01-01  Flat        9  none        45           8.0  waiting

    """
}

test "there are no empty tables before a player's first round" {
  club = club_with([20, 20])
  note = "\nNot counted yet: 2 cards dated 2026-01-01 or later.\n"
  expect full_history(club, "ann", date(0)) == "History of Ann to the morning of 2026-01-01\n{note}"
  expect show(club, "ann", date(0)).ends_with("The first comes after 1 result.\n{note}")
}
