// The text that the command prints.
import unicode
import ./census { Row }
import ./names { show_path }

pub fn tree(rows: [Row]) -> Text {
  var cells: List<List<Text>> = [["server", "entry"]]
  for row in rows {
    cells.push(["{row.owner}", show_path(row.path, row.link.kind)])
  }

  unicode.format_table(cells, [:right])
}
