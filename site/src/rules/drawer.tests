import ./features { Feature, Region }

fn drawer_of(text: Str) -> Drawer {
  var drawer = Drawer()
  expect drawer.add_lines(text).is_empty()
  drawer
}

fn pasted_from(text: Str) -> List<Pasted> { drawer_of(text).rows.map(row => row.pasted) }

test "spaces around fields, blank lines and missing fields are passed over" {
  text = "\u{feff} 12 |\u{a0}Taurella rex \r\n\n \t\u{a0}\n3|A. picta||Fen\nD1 | x | 1908 |\n"
  expect pasted_from(text) == [
    Pasted { number: "12", name: "Taurella rex" },
    Pasted { number: "3", name: "A. picta", locality: "Fen" },
    Pasted { number: "D1", name: "x", date: "1908" },
  ]
}

test "a bar separates fields only in a line with no tab" {
  expect pasted_from("D1|a\tTaurella rex\t\tFen | Moor\nD2|Taurella rex") == [
    Pasted { number: "D1|a", name: "Taurella rex", locality: "Fen | Moor" },
    Pasted { number: "D2", name: "Taurella rex" },
  ]
}

test "a line is refused for its own reason, just as it was written" {
  (line, flaw) = each(
    ("\tTaurella rex\t1990", Flaw.no_number),
    (" | | | ", Flaw.no_number),
    ("D8", Flaw.no_name),
    ("D8 |  | 1990", Flaw.no_name),
    ("D8 | Taurella rex | 1990 | Amber Coast | male", Flaw.too_many_fields),
    ("D8\tTaurella rex\t\t\t", Flaw.too_many_fields),
    (" é1 | Chrysalba picta", Flaw.repeated_number),
  )
  var drawer = drawer_of("É1 | Taurella rex")
  expect drawer.add_lines(line) == [Refusal { line, flaw }]
  expect drawer == drawer_of("É1 | Taurella rex")
}

test "a number is taken by a line that's added, and not by one that's refused" {
  var drawer = Drawer()
  refused = drawer.add_lines("D9\nD9 | Chrysalba picta\nd9 | Taurella rex")
  expect refused.map(refusal => refusal.flaw) == [:no_name, :repeated_number]
  expect drawer == drawer_of("D9 | Chrysalba picta")
}

test "a locality that's exactly a region's name is evidence, in any case" {
  region = each(Region.all)
  row = drawer_of("D1 | x | | {region.label.upper_ascii()}").rows[0]
  expect row.label.evidence == [Feature.region(region)] and not row.pasted.has_unread_locality()
}

test "any other locality is kept, and is no evidence" {
  locality = each("near Great Wood", "Great Wood?", "Great  Wood", "Gréat Wood", "wood", "")
  row = drawer_of("D1 | x | | {locality}").rows[0]
  expect row.pasted.locality == locality and row.label.evidence.is_empty()
  expect row.pasted.has_unread_locality() == (locality != "")
}

test "whatever is pasted, the drawer reads back as it was saved" (lines: List<List<Text>>) {
  var drawer = Drawer()
  _ = drawer.add_lines(lines.map(fields => fields.join("|")).join("\n"))
  expect json.try_decode<Drawer>(json.encode(drawer)) == drawer
}

test "a saved drawer that repeats a number isn't read" {
  saved = json.encode(drawer_of("D1 | x\nD2 | x"))
  expect json.try_decode<Drawer>(saved.replace("D2", "d1")) is none
}
