// Which spellings are one player or course, how they're listed, and who is a member.
import server/scenarios { run_command, write_file }
import ./helpers {
  example_cup_club, example_cup_scores, failed, output_of, override_json, round, table_of,
  three_rounds, with_tool, write_club, write_scores,
}

fn write_two_spellings(first: Str, second: Str) {
  write_scores(three_rounds(first) + [round(4, second, 85)])
}

test "a golfer has one record, however her spaces and her apostrophe are typed" with scenarios {
  with_tool(() => {
    spellings = ["Ann O'Neil", "ann  O’Neil", "Ann\u{a0}O'Neil"]
    write_club()
    write_scores(List.filled_by(3, at => round(at + 1, spellings[at], 92)))
    expect table_of("list club scores --on 2026-06-01")
      == ["Ann O'Neil 18.0 18.0 3 Flat 91 or better"]
    expect output_of("show club scores \"{spellings[each(0..3)]}\" --on 2026-06-01")
      .starts_with("Ann O'Neil holds 18.0 ")
    expect run_command(`show club scores "AnnO'Neil"`)
      == failed(1, `there's no player called "AnnO'Neil"`)
  })
}

test "a Turkish capital or an invisible character doesn't start a second record" with scenarios {
  with_tool(() => {
    (first, second) = each(
      ("Yılmaz", "YILMAZ"),
      ("İpek", "ipek"),
      ("Ann", "Ann\u{200b}"),
      ("Ann", "A\u{ad}nn"),
      ("Ann Lee", "Ann \u{200e} Lee"),
    )
    write_club()
    write_two_spellings(first, second)
    expect table_of("list club scores --on 2026-07-01") == ["{first} 12.0 12.0 4 Flat 84 or better"]
  })
}

test "an accent makes another name" with scenarios {
  with_tool(() => {
    write_club()
    write_two_spellings("Émile", "Emile")
    expect table_of("list club scores --on 2026-07-01")
      == ["Emile none none 1 Flat no handicap yet", "Émile 18.0 18.0 3 Flat 91 or better"]
  })
}

test "ß matches ss" with scenarios {
  with_tool(() => {
    write_club()
    write_two_spellings("Weiß", "Weiss")
    expect table_of("list club scores --on 2026-07-01") == ["Weiß 12.0 12.0 4 Flat 84 or better"]
  })
}

test "every kind of i is listed as i, and an accented letter after z" with scenarios {
  with_tool(() => {
    write_club()
    (players, in_order) =
      each(("Jo ırmak İpek Ian Hal", "Hal Ian İpek ırmak Jo"), ("Émile Zoe Eve", "Eve Zoe Émile"))
    write_scores(players.words().map(player => round(1, player, 92)))
    expect table_of("list club scores --on 2026-07-01")
      == in_order.words().map(player => "{player} none none 1 Flat no handicap yet")
  })
}

test "without members, a player is spelled as in their override, even a future one" with scenarios {
  with_tool(() => {
    write_club(members: each(none, "null"), overrides: [override_json("ANN", "9.0", "2026-08-01")])
    write_scores(three_rounds("Ann"))
    expect table_of("list club scores --on 2026-07-01") == ["ANN 18.0 18.0 3 Flat 91 or better"]
  })
}

test "an invisible character is no player, and no part of a course's name" with scenarios {
  with_tool(() => {
    write_club()
    write_scores([round(1, "\u{200b}", 92)])
    expect run_command("list club scores") == failed(1, "scores: a name can't be blank, on line 2")

    write_scores([1, 2, 3].map(day => round(day, "Ann", 92, "Flat\u{feff}")))
    expect table_of("list club scores --on 2026-07-01") == ["Ann 18.0 18.0 3 Flat 91 or better"]
  })
}

test "an override or a card for someone who isn't a member is refused" with scenarios {
  with_tool(() => {
    write_club(members: `["Ann","Bo"]`, overrides: [override_json("Anne", "9", "2026-05-10")])
    write_scores(three_rounds("ann"))
    expect run_command("list club scores") == failed(1, `club: there's no member called "Anne"`)

    write_club(members: `["Ann","Bo"]`)
    write_scores(three_rounds("ann") + [round(4, "Anne", 92)])
    expect run_command("list club scores")
      == failed(1, `scores: there's no member called "Anne", on line 5`)
  })
}

test "every member is listed and can be shown, even with no cards" with scenarios {
  with_tool(() => {
    write_club(members: `["Ann","Bo"]`)
    write_scores(three_rounds("ann"))
    expect table_of("list club scores --on 2026-06-01")
      == ["Ann 18.0 18.0 3 Flat 91 or better", "Bo none none 0"]
    expect output_of("show club scores bo --on 2026-06-01")
      == "Bo has no handicap on the morning of 2026-06-01.\nThe first comes after 3 results.\n"
  })
}

test "a blank member is refused, and so are two that match" with scenarios {
  with_tool(() => {
    (members, message) = each(
      (`"Ann","ANN"`, `two members are called "ANN"`),
      (`"Al O'Dea","Bo","Al  O’Dea"`, `two members are called "Al  O’Dea"`),
      (`"Ann",""`, "a name can't be blank"),
      (`" \u00a0"`, "a name can't be blank"),
    )
    write_club(members: "[{members}]")
    expect run_command("list club scores") == failed(1, "club: {message}")
  })
}

test "a member is matched by any kind of i" with scenarios {
  with_tool(() => {
    write_club(members: `["Yılmaz"]`)
    write_two_spellings("Yılmaz", "YILMAZ")
    expect output_of("show club scores yilmaz --on 2026-05-20").starts_with("Yılmaz holds 12.0 ")

    write_club(members: `["Yılmaz","Yilmaz"]`)
    expect run_command("list club scores") == failed(1, `club: two members are called "Yilmaz"`)
  })
}

test "a name can't send escapes to the terminal" with scenarios {
  with_tool(() => {
    write_file("odd", "date,player,course,scores\n2020-01-01,A\u{1b}c,Meadow,4 - - - - - - - -\n")
    expect output_of(each("list club odd", "show club odd A\u{1b}c", "history club odd A\u{1b}c"))
      .contains("A\u{fffd}c")
  })
}

test "a name on a result sheet can't send escapes to the terminal" with scenarios {
  with_tool(() => {
    write_file("club", example_cup_club.replace("May Medal", `M\u001bc`))
    write_file(
      "scores",
      example_cup_scores.replace("May Medal", "M\u{1b}c").replace("Di", "D\u{1b}c"),
    )
    out = output_of("results club scores M\u{1b}c")
    expect out.starts_with("M\u{fffd}c: ") and out.contains("D\u{fffd}c")
  })
}
