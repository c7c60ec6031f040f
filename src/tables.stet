// Lays out the tables in the reports and the result sheets.
import unicode { Align }

pub data Column {
  heading: Text,
  align: Align,
  // An optional column is left out of a table in which all of its cells are blank.
  is_optional: Bool = false,
}

pub fn left(heading: Str) -> Column { Column { heading, align: :left } }

pub fn right(heading: Str) -> Column { Column { heading, align: :right } }

pub fn Column.optional(self) -> Column { Column { ..self, is_optional: true } }

// Each row has its cells in the order of the columns, and may stop short of the last.
pub fn lay_out(take columns: List<Column>, take rows: List<List<Text>>) -> Text {
  require rows.all(row => row.size <= columns.size)

  for at in reverse 0..columns.size {
    if columns[at].is_optional and rows.all(row => row.size <= at or row[at].is_empty()) {
      _ = columns.remove(at)
      for edit row in rows {
        if at < row.size { _ = row.remove(at) }
      }
    }
  }

  rows.insert(0, columns.map(column => column.heading))
  unicode.format_table(rows, columns.map(column => column.align))
}

pub fn or_none<T: Shown>(figure: T?) -> Text { figure.map(value => "{value}") else "none" }
