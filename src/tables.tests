const columns: List<Column> = [left("Name"), right("Wind").optional(), right("Score"), left("Note")]

test "each cell is aligned as its column is, and a row may stop short" {
  expect lay_out(columns, [["Ann", "3", "85", "wet"], ["Bo"]])
    == "Name  Wind  Score  Note\nAnn      3     85  wet\nBo\n"
}

test "a blank column is left out only if it's optional, and the others keep their alignment" {
  expect lay_out(columns, [["Ann", "", "85", ""], ["Bo"]]) == "Name  Score  Note\nAnn      85\nBo\n"
}
