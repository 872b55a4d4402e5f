// Tallies large drawers by the real catalog, from the pasted line to the words of each heading.
import ../rules/tally { ready_specimens, tally }
import ./fauna { fauna }
import ./findings { filed_under }
import ./plain_tally {
  catalog_names, first_name, is_plainly_ready, plain_forms, plain_heading, years,
}
import ./real_labels { Dating, paste_and_trace, placed_names, real_specimens }

// For each of those years, this returns each entry's heading and numbers.
fn tallies(lines: [Text]) -> List<List<(Text, List<Text>)>> {
  specimens = ready_specimens(fauna.history, paste_and_trace(lines))
  years.map(
    year => tally(fauna.history, specimens, year)
      .map(entry => (filed_under(entry.filing, year).replace("*", ""), entry.numbers))
  )
}

test "a drawer of every name is tallied as the plain model does it, by every book" {
  set_time_limit(2m)
  dated = each(1925, 1960, 2027)
  var lines = List<Text>(), ready = List<(Text, List<Int>)>()
  for at, placed in placed_names() {
    (name, clues) = (placed.name, placed.clues())
    lines.push("{at}|{name}|{dated}|{placed.region?.label else ""}")
    if is_plainly_ready(name, dated, clues) {
      ready.push(("{at}", plain_forms(name, dated, clues)))
    }
  }

  for at, entries in tallies(lines) {
    names = catalog_names(years[at])
    var wanted = Map<Text, List<Text>>()
    for (number, forms) in ready {
      wanted.get_or_insert(plain_heading(forms, names), []).push(number)
    }

    expect entries.sorted() == wanted.map((heading, numbers) => (heading, numbers)).sorted()
    expect entries.flat_map(entry => entry.1).sorted() == ready.map(row => row.0).sorted()
    order = entries.map(((heading, _)) => (heading == "Not yet described", first_name(heading)))
    expect order == order.sorted()
  }
}

test "no real specimen is sent only to trays that aren't its own, whichever book named it" {
  set_time_limit(2m)
  (dating, has_locality) = (each(Dating.by_its_book, Dating.in_year(2027)), each(false, true))
  var lines = List<Text>(), truth = Map<Text, Int>()
  for at, (form, written) in real_specimens(dating, 0) {
    locality = if has_locality { fauna.forms[form].regions[0].label } else { "" }
    lines.push("{at}|{written.name}|{written.date}|{locality}")
    truth["{at}"] = form
  }

  for at, entries in tallies(lines) {
    names = catalog_names(years[at])
    expect entries.sum(entry => entry.1.size) > 300
    for (heading, numbers) in entries {
      for number in numbers {
        tray = names.get(truth[number]) else "Not yet described"
        expect heading.lower_ascii().contains(tray.lower_ascii())
      }
    }
  }
}
