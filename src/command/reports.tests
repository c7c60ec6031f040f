// What `list`, `show` and `history` print.
import server/scenarios { run_command, write_file }
import ./helpers { example_scores, failed, output_of, with_tool }

test "list has a line for each player" with scenarios {
  expected = """
    Handicaps on the morning of 2026-06-15

    Player  Handicap   Low  Rounds  Last course  To keep it
    Ann         13.9  10.2      13  Meadow       37 or better
    Bo          17.8  17.8       5  Heath        any score
    Cy          24.0  24.0       1  Heath        set by the committee
    Di          none  none       0

    Not counted yet: 1 card dated 2026-06-15 or later.
    """
  with_tool(() => {
    expect output_of("list club scores --on 2026-06-15") == "{expected}\n"
  })
}

test "show marks the results that count, and the rounds that are joined or waiting" with scenarios {
  expected = """
    Ann holds 13.9 on the morning of 2026-07-01.
    Revised on 2026-05-24: best 3 of 8 is 15.6, held by the soft cap above a low of 10.2.

    Round  Date        Course  Holes  Held  Adjusted  Differential   Result  Cuts  Counts as
        4  2026-03-28  Heath      18  10.2        85          12.1     12.1             12.1
        5  2026-04-04  Heath      18  10.2        93          19.2     19.2
        7  2026-04-18  Heath      18  11.7        95          20.9     20.9
        6  2026-04-11  Meadow      9  11.7        42           9.3   joined
        8  2026-04-25  Heath      12  11.7        60          11.9     18.2             18.2
        9  2026-05-02  Heath      18  11.7        92          18.3     18.3
       10  2026-05-09  Heath      18  12.1        94          20.0     20.0
       11  2026-05-23  Heath      18  12.3        90          16.5     16.5             16.5
       12  2026-05-23  Heath      18  12.3        95          20.9     20.9
       13  2026-06-13  Meadow      9  13.9        40           7.2  waiting

    Course  Par  Playing handicap  To keep it
    Heath    72                15  85 or better
    Meadow   34                 6  37 or better
    """
  with_tool(() => {
    expect output_of("show club scores ann --on 2026-07-01") == "{expected}\n"
  })
}

test "show has the cuts" with scenarios {
  expected = """
    Bo holds 17.8 on the morning of 2026-07-01.
    Revised on 2026-05-31: best 2 of 5 is 17.8.

    Round  Date        Course  Holes  Held  Adjusted  Differential  Result  Cuts  Counts as
        1  2026-03-14  Heath      18  none        99          24.5    24.5   1.0
        2  2026-03-28  Heath      18  none       102          27.1    27.1   1.0
        3  2026-04-11  Heath      18  none        98          23.6    23.6   1.0       22.6
        4  2026-05-02  Heath      18  22.6       100          25.3    25.3   1.0
        5  2026-05-30  Heath      18  22.6        87          13.9    13.9   1.0       12.9

    Course  Par  Playing handicap  To keep it
    Heath    72                19  any score
    Meadow   34                 8  any score
    """
  with_tool(() => {
    expect output_of("show club scores Bo --on 2026-07-01") == "{expected}\n"
  })
}

test "show explains a handicap that doesn't come from results" with scenarios {
  with_tool(() => {
    (arguments, sentence) = each(
      ("Cy --on 2026-07-31", "Revised on 2026-06-01: set by the committee (back from injury).\n"),
      (
        "Cy --on 2026-08-01",
        "2026-08-01: the committee's figure, until there are enough results.\n",
      ),
      (
        "Di --on 2026-07-01",
        "Di has no handicap on the morning of 2026-07-01.\nThe first comes after 3 results.\n",
      ),
    )
    expect output_of("show club scores {arguments}").contains(sentence)
    expect run_command("show club scores Ed") == failed(1, `there's no player called "Ed"`)
  })
}

test "history has every round and every handicap" with scenarios {
  expected = """
    History of Ann to the morning of 2026-09-01

    Round  Date        Course  Holes  Held  Adjusted  Differential
        1  2026-03-07  Heath      18  none        86          13.0
        2  2026-03-14  Heath      18  none        84          11.2
        3  2026-03-21  Heath      18  none        87          13.9
        4  2026-03-28  Heath      18  10.2        85          12.1
        5  2026-04-04  Heath      18  10.2        93          19.2
        6  2026-04-11  Meadow      9  11.7        42           9.3
        7  2026-04-18  Heath      18  11.7        95          20.9
        8  2026-04-25  Heath      12  11.7        60          11.9
        9  2026-05-02  Heath      18  11.7        92          18.3
       10  2026-05-09  Heath      18  12.1        94          20.0
       11  2026-05-23  Heath      18  12.3        90          16.5
       12  2026-05-23  Heath      18  12.3        95          20.9
       13  2026-06-13  Meadow      9  13.9        40           7.2

    From        Handicap  Rounds counted  How
    2026-03-22      10.2  2               best 1 of 3 less 1.0 is 10.2
    2026-03-29      10.2  2               best 1 of 4 less 1.0 is 10.2
    2026-04-05      11.7  2 4             best 2 of 5 is 11.7
    2026-04-19      11.7  2 4             best 2 of 6 is 11.7
    2026-04-26      11.7  2 4             best 2 of 7 is 11.7
    2026-05-03      12.1  1 2 4           best 3 of 8 is 12.1
    2026-05-10      12.3  2 3 4           best 3 of 8 is 12.4, held by the soft cap above a low of 10.2
    2026-05-24      13.9  4 6+8 11        best 3 of 8 is 15.6, held by the soft cap above a low of 10.2
    """
  with_tool(() => {
    expect output_of("history club scores Ann --on 2026-09-01") == "{expected}\n"
  })
}

test "history names a cut once, on the morning after it's earned" with scenarios {
  with_tool(() => {
    write_file("more", concat([example_scores, "2026-06-30,Bo,Heath,{"6 ".repeat(18)}\n"]))
    out = output_of("history club more Bo --on 2026-09-01")
    expect out.contains(
      "2026-05-31      17.8  3 5             best 2 of 5 is 17.8; round 5 earned a cut of 1.0\n"
    )
    expect out.ends_with("2026-07-01      17.8  3 5             best 2 of 6 is 17.8\n")
  })
}
