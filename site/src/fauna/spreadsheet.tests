import ../rules/drawer { Drawer }
import ../rules/pasting { Pasted }
import ./traced_drawer { trace_rows }

fn cells_in(drawer: Drawer) -> List<List<Text>> {
  csv.rows(write_csv(trace_rows(drawer.rows).rows), ',')
}

test "a corrected row has both what was pasted and what was traced" {
  var drawer = Drawer()
  _ = drawer.add_lines("Ж1 | Aurelisa \"pícta\", ♀ | 1952 | Forêt d’Or")
  drawer.change("Ж1", :correct("Aurelissa picta", "1925"))
  drawer.change("Ж1", :observe(:markings, :markings(:stripes)))
  drawer.change("Ж1", :observe(:region, :region(:wood)))
  drawer.change("Ж1", :allow_older_books(true))
  expect cells_in(drawer)[1] == [
    "Ж1",
    "Aurelisa \"pícta\", ♀",
    "1952",
    "Forêt d’Or",
    "Aurelissa picta",
    "1925",
    "Great Wood, Striped",
    "Yes",
    "Ready",
    "Aurelissa montana",
    "Voss, 1922",
    "Aurelissa montana",
    "",
  ]
}

test "a spreadsheet can't run what was pasted" {
  var drawer = Drawer()
  _ = drawer.add_lines("=1+1 | Taurella rex")
  expect cells_in(drawer)[1][0] == "'=1+1"
}

test "whatever was pasted reads back from the file" (lines: List<(Text, Text, Text, Text)>) {
  var drawer = Drawer()
  _ = drawer.add_lines(lines.map(((a, b, c, d)) => "{a}\t{b}\t{c}\t{d}").join("\n"))
  expect cells_in(drawer)[1..].map(cells => cells[..4].map(cell => csv.unescape_formula(cell)))
    == drawer.rows.map(row => fields_in(row.pasted))
}

fn fields_in(pasted: Pasted) -> List<Text> {
  [pasted.number, pasted.name, pasted.date, pasted.locality]
}
