import test_tabs { css }
import ./drawer_helpers {
  back_to_rows, download_csv, entries, four, heading, numbers, open_drawer, seven, seven_rows,
}

with test_tabs

test "the next row to settle is the next that isn't Ready, and the tally takes in those that are settled" {
  set_time_limit(2m)
  tab = open_drawer(seven)
  tab.click("Ambiguous 2")
  tab.click("Open D1")
  tab.type("Caught in", "Great Wood")
  tab.type("Markings", "Spotted")
  tab.click("Next to settle")
  expect tab.texts(css(".row-bar b")) == ["D3: Caution"] and tab.value("Markings") == ""
  tab.type("Markings", "Spotted")
  expect tab.texts(css(".row-bar b")) == ["D3: Ready"]
  expect back_to_rows(tab) == [seven_rows[6]]
  expect entries(tab) == ["Aurelissa montana D2", "Chrysalba picta D1, D3, D4"]
}

test "the next row to settle wraps around" {
  set_time_limit(2m)
  tab = open_drawer(seven)
  tab.click("Open D7")
  for number in ["D1", "D3", "D5", "D6", "D7"] {
    tab.click("Next to settle")
    expect heading(tab)[0] == "Specimen {number}"
  }
}

test "the tracer says when there's no other row to settle" {
  set_time_limit(2m)
  tab = open_drawer("D1 | Aurelissa picta | 1908\nD4 | Chrysalba picta")
  tab.click("Open D4")
  expect not tab.is_visible("There’s no other row to settle.")
  for _ in 0..2 { tab.click("Next to settle") }
  expect heading(tab)[0] == "Specimen D1" and tab.is_visible("There’s no other row to settle.")
}

test "sorting the list changes neither the CSV file nor the next row to settle, and outlasts them" {
  set_time_limit(2m)
  tab = open_drawer(four)
  tab.click("Number")
  expect numbers(tab) == ["A1", "B2", "C3", "D4"]
  expect download_csv(tab)[1..].map(cells => cells[0]) == ["C3", "B2", "A1", "D4"]
  tab.click("Open C3")
  for opened in ["B2: Ambiguous", "A1: Doesn’t fit", "C3: Ambiguous"] {
    tab.click("Next to settle")
    expect tab.texts(css(".row-bar b")) == [opened]
  }

  tab.click("Back to the drawer")
  expect numbers(tab) == ["A1", "B2", "C3", "D4"]
}
