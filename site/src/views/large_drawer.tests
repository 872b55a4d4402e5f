import test_tabs { css }
import ../fauna/fauna { binomials }
import ./drawer_helpers { add, download_csv, entries, numbers, open_drawer }

with test_tabs

// Every label differs, so that none can share another's tracing.
const thousand: Text = List
  .filled_by(
    1000,
    i => "MZ-{i + 1}\t{binomials[i % binomials.size]}\t14.vii.{1901 + i % 125}\tnear Great Wood",
  )
  .join("\n")

test "a thousand rows are listed a page at a time, and can be settled and taken away" {
  set_time_limit(3m)
  tab = open_drawer(thousand)
  expect tab.texts(css("h1")) == ["1,000 specimens"] and numbers(tab).size == 25
  tab.click("Remove MZ-1")
  expect numbers(tab)[0] == "MZ-2"
  add(tab, "Last | Aurelissa picta | 1908")
  expect tab.texts(css("h1")) == ["1,000 specimens"]
  tab.type(css("input[type=search]"), "last")
  expect numbers(tab) == ["Last"]
  tab.click("Open Last")
  expect tab.texts(css(".row-bar b")) == ["Last: Ambiguous"]
  tab.type("Caught in", "Gull Islands")
  expect tab.texts(css(".row-bar b")) == ["Last: Ready"]
  tab.click("Next to settle")
  expect tab.texts(css(".row-bar b"))[0].starts_with("MZ-")
  tab.click("Back to the drawer")
  expect numbers(tab) == ["Last"]
  tab.reload()
  expect numbers(tab)[0] == "MZ-2"
  lines = download_csv(tab)
  expect lines.size == 1001 and lines[1000][9] == "Aurelissa insularis"
  tab.click("Print slips")
  expect tab.texts(css(".slips b"))
    == lines.filter(cells => cells[8] == "Ready").map(cells => cells[0])
}

test "a thousand rows' tally has each Ready one once, wherever the slider is" {
  set_time_limit(3m)
  tab = open_drawer(thousand)
  lines = download_csv(tab)
  ready = lines.filter(cells => cells[8] == "Ready").map(cells => cells[0])
  expect ready.size > 300
  for year in ["1901", "1930", "1948", "1983", "2027"] {
    tab.type("Year", year)
    words = entries(tab).join(" ").replace(",", "")
    expect words.words().list().filter(word => word.starts_with("MZ-")).sorted().join(" ")
      == ready.sorted().join(" ")
  }
}
