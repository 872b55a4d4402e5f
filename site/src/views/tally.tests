import test_tabs { BrowserTab, css, wait }
import ./drawer_helpers { add, counts, entries, entries_in, numbers, open_drawer, rows, slips_on }

with test_tabs

const six = """
  E1 | Aurelissa picta | 1908 | Ash Mountains
  E2 | Chrysalba picta | 1950
  E3 | Aurelissa insularis | 2000 | Gull Islands
  E4 | Aurelissa fumosa | 2000
  E5 | Aurelissa picta | 1908
  E6 | Aurelissa picta | 1925 | Great Wood
  """

const entries_today: List<Text> = [
  "Aurelissa fumosa E4",
  "Aurelissa insularis E3",
  "Aurelissa montana E1",
  "Chrysalba picta E2",
]

const entries_of_1948: List<Text> = ["Aurelissa insularis E1, E3, E4", "Chrysalba picta E2"]
const entries_of_1910: List<Text> = ["Aurelissa picta E1, E2", "Not yet described E3, E4"]

fn legend(tab: BrowserTab) -> Text { tab.texts(css(".legend")).join(" ") }

fn names_of(year: Int) -> Text {
  "This tally uses the names of {year}. The list, the slips and the CSV file use today’s names."
}

test "the tally has today's names from 1995, and says which year's it uses until 2027" {
  set_time_limit(2m)
  tab = open_drawer(six)
  expect entries(tab) == entries_today
  expect entries_in(tab, 1995) == entries_today and legend(tab) == names_of(1995)
  expect entries_in(tab, 2026) == entries_today and legend(tab) == names_of(2026)
  expect entries_in(tab, 2027) == entries_today
  expect legend(tab) == "The Ready specimens, under today’s names."
}

test "the tally has a species once, whichever names led to it" {
  tab = open_drawer(
    "9 | Chrysalba picta\n5 | Aurelissa picta | | Ash Mountains\n1 | Aurelissa picta | 1925 | Amber Coast\n"
      + "2 | Aurelissa montana | | Ash Mountains\n3 | Chrysalba picta | 1990"
  )
  expect entries(tab) == ["Aurelissa montana 5, 2", "Chrysalba picta 9, 3"]
}

test "specimens that Grimsdale lumped share an entry, whatever is filtered or listed" {
  set_time_limit(2m)
  tab = open_drawer(six)
  expect entries_in(tab, 1948) == entries_of_1948 and legend(tab) == names_of(1948)
  tab.reload()
  expect entries(tab) == entries_of_1948 and legend(tab) == names_of(1948)
  tab.visit("/?page=drawer&year=1948&only=red")
  expect entries(tab) == entries_of_1948
  tab.click("Ambiguous 1")
  expect numbers(tab) == ["E5"] and entries(tab) == entries_of_1948
  expect entries_in(tab, 1994) == entries_of_1948
}

test "a specimen has the year's name, even before its label was written" {
  set_time_limit(2m)
  tab = open_drawer(six)
  expect entries_in(tab, 1947)
    == ["Aurelissa insularis E3, E4", "Aurelissa montana E1", "Chrysalba picta E2"]
  expect entries_in(tab, 1930)
    == ["Aurelissa insularis E3, E4", "Aurelissa montana E1", "Aurelissa picta E2"]
}

test "beetles that hadn't been described come last, after any name" {
  set_time_limit(2m)
  tab = open_drawer(six)
  expect entries_in(tab, 1910) == entries_of_1910
  expect tab.texts(css(".entries i")) == ["Aurelissa picta"]
  expect entries_in(tab, 1911) == ["Aurelissa insularis E3, E4", "Aurelissa picta E1, E2"]
  add(tab, "E7 | Vesperina mutabilis | 1905 | Sedge Marshes")
  expect entries_in(tab, 1910) == [entries_of_1910[0], "Vesperina mutabilis E7", entries_of_1910[1]]
}

test "the year outlasts settling a row, and the tally follows the drawer" {
  set_time_limit(2m)
  tab = open_drawer(six)
  tab.type("Year", "1948")
  tab.click("Open E5")
  tab.type("Caught in", "Great Wood")
  tab.type("Markings", "Striped")
  tab.click("Back to the drawer")
  expect tab.value("Year") == "1948"
  expect entries(tab) == ["Aurelissa insularis E1, E3, E4, E5", "Chrysalba picta E2"]
  tab.click("Remove E2")
  expect entries(tab) == ["Aurelissa insularis E1, E3, E4, E5"]
}

// Returns all that the drawer's screens give, apart from the tally, and what's saved.
fn all_but_the_tally(tab: BrowserTab) -> List<Text> {
  tab.click("Download CSV")
  file = tab.downloads().last() else panic("nothing was downloaded")
  saved = tab.stored(:unsent, "drawer") else panic("nothing was saved")
  listed = rows(tab) + [counts(tab)]
  tab.click("Print slips")
  printed = slips_on(tab)
  tab.click("Back to the drawer")
  listed + printed + [file.text(), saved]
}

test "the slider changes no row, count, slip or CSV cell" {
  set_time_limit(2m)
  tab = open_drawer(six)
  today = all_but_the_tally(tab)
  for seen in [
    "E1 | Aurelissa picta 1908 · Ash Mountains | Ash Mountains | Aurelissa montana |  | Ready",
    "All 6, Ready 4, Caution 1, Ambiguous 1, Doesn’t fit 0, Unknown name 0",
    "E1 | Aurelissa montana | Voss, 1922 | Labeled Aurelissa picta",
  ] {
    expect today.has(seen)
  }

  for year in ["1948", "1901"] {
    tab.type("Year", year)
    expect all_but_the_tally(tab) == today and tab.value("Year") == year
  }

  expect tab.downloads().size == 3
}

test "the tally keeps up as the century plays" {
  set_time_limit(2m)
  tab = open_drawer(six)
  tab.click("Play the century")
  expect entries(tab) == entries_of_1910 and legend(tab) == names_of(1901)
  wait(11s)
  expect entries(tab) == entries_of_1948 and legend(tab) == names_of(1948)
  wait(20s)
  expect entries(tab) == entries_today
}

test "a tally with no Ready row has no entry in any year" {
  tab = open_drawer("E5 | Aurelissa picta | 1908")
  expect entries(tab).is_empty() and legend(tab) == "No specimen is Ready yet."
  expect entries_in(tab, 1901).is_empty()
  expect legend(tab) == "No specimen is Ready yet. {names_of(1901)}"
}

// Today's Taurella rex joins Thorne's horned rex of 1901 and Pellew's hornless vidua of 1917.
const kings = """
  K1 | Taurella rex | 2022 | Amber Coast
  K2 | Aurelissa vidua | 1925 | Amber Coast
  K3 | Cornavia rex | 1925 | Amber Coast
  """

test "a specimen that could have had either of two names is listed once, with both" {
  set_time_limit(2m)
  tab = open_drawer(kings)
  expect entries_in(tab, 1983) == ["Taurella rex K1, K2, K3"]
  expect entries_in(tab, 1948)
    == ["Aurelissa vidua K2", "Aurelissa vidua or Cornavia rex K1", "Cornavia rex K3"]
  expect entries_in(tab, 1910)
    == ["Cornavia rex K3", "Cornavia rex or not yet described K1", "Not yet described K2"]
}

test "the tally says how to narrow an entry that's in doubt, and evidence does" {
  set_time_limit(2m)
  tab = open_drawer(kings)
  for year in [1910, 1948] {
    tab.type("Year", "{year}")
    expect legend(tab).contains("forms were kept apart in {year}")
  }

  tab.click("Open K1")
  tab.type("Head", "Horned")
  tab.click("Back to the drawer")
  expect entries(tab) == ["Aurelissa vidua K2", "Cornavia rex K1, K3"]
  expect legend(tab) == names_of(1948)
  expect entries_in(tab, 1910) == ["Cornavia rex K1, K3", "Not yet described K2"]
  expect legend(tab) == names_of(1910)
}

test "two species that shared a name keep an entry each, with their authors" {
  set_time_limit(2m)
  tab = open_drawer(
    "N1 | Filivora lucerna | 2000\nN2 | Noctivella obscura | 1920\nN3 | Filivora marchettii | 2000"
  )
  senior = "Noctivella obscura Thorne, 1906 N2"
  junior = "Noctivella obscura Marchetti, 1930 N1, N3"
  expect entries_in(tab, 1929) == ["Noctivella obscura N2", "Not yet described N1, N3"]
  expect entries_in(tab, 1930) == [senior, junior] and entries_in(tab, 1956) == [senior, junior]
  expect entries_in(tab, 1957) == ["Noctivella marchettii N1, N3", "Noctivella obscura N2"]

  // The cabinet has both trays, even if this drawer has specimens for only one.
  tab.click("Remove N2")
  expect entries_in(tab, 1948) == [junior]
}
