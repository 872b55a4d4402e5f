// Reads the tracer's line on where a specimen would have been filed, beside the drawer's tally.
import test_tabs { BrowserTab, css, open_tab, role }
import ./drawer_helpers { entries, entries_in, open_drawer }

with test_tabs

fn line_in(tab: BrowserTab, year: Int) -> Text {
  tab.type("Year", "{year}")
  tab.texts(css(".filing")).join(" ")
}

fn filed(year: Int, names: Str) -> Text { "In {year}, it would have been filed under {names}." }

const older_labels = """
  O1 | Ocellina argus | 1940 | Great Wood
  O2 | Aurelissa devia | 1923
  O3 | Aurelissa fumosa | 2000
  """

test "the tracer gives a Ready label the tally's tray, whether or not it's in the drawer" {
  set_time_limit(2m)
  tab = open_drawer(older_labels)
  argus = "Ocellina+argus&date=1940&seen=great-wood"
  for (number, label, year, tray) in [
    ("O1", argus, 1948, "Ocellina pavonina"),
    ("O1", argus, 1930, "Ocellina argus"),
    ("O2", "Aurelissa+devia&date=1923", 1930, "Aurelissa devia or Aurelissa spinifrons"),
    ("O3", "Aurelissa+fumosa&date=2000", 1948, "Aurelissa insularis"),
    ("O3", "Aurelissa+fumosa&date=2000", 1910, "Not yet described"),
  ] {
    line = if year == 1910 { "In 1910, it was not yet described." } else { filed(year, tray) }
    tab.visit("/?page=drawer")
    expect entries_in(tab, year).has("{tray} {number}")
    tab.click("Open {number}")
    expect line_in(tab, year) == line
    tab.visit("/?page=trace&name={label}")
    expect line_in(tab, year) == line
  }
}

test "the tracer gives the trays of a label's possible and cautioned species together" {
  set_time_limit(2m)
  picta = "/?page={each("trace", "fumosa")}&name=Aurelissa+picta"
  tab = open_tab("{picta}&date=1925&seen=great-wood")
  expect tab.is_visible("Today it is Chrysalba picta")
  expect tab.has_text(css(".caution"), "Aurelissa montana")
  for label in ["date=1925&seen=great-wood", "date=1908"] {
    tab.visit("{picta}&{label}")
    expect line_in(tab, 1930) == filed(1930, "Aurelissa montana or Aurelissa picta")
    expect line_in(tab, 1948) == filed(1948, "Aurelissa insularis or Chrysalba picta")
    expect line_in(tab, 1910) == filed(1910, "Aurelissa picta")
  }
}

test "the tracer asks for the color that tells which tray a settled specimen goes in" {
  set_time_limit(2m)
  list = open_drawer("V1 | Vesperina aurora | | Sedge Marshes")
  both = "Limnaria aurora or Limnaria ignea"
  expect entries_in(list, 1948) == ["{both} V1"]
  tab = open_tab("/?page=trace&row=V1")
  expect tab.is_visible(role(:field, "Color"))
  expect line_in(tab, 1948) == filed(1948, both)
  for (color, tray) in [
    ("Red", "Limnaria ignea"),
    ("Gold", "Limnaria aurora"),
    ("Not known", both),
  ] {
    tab.type("Color", color)
    expect tab.texts(css("h1, .row-bar b")) == ["Today it is Vesperina aurora", "V1: Ready"]
    expect tab.texts(css(".filing")) == [filed(1948, tray)] and entries(list) == ["{tray} V1"]
    if color != "Not known" {
      expect tab.count(css(".answer .shell-{color.lower_ascii()}")) == 1
    }
  }

  expect tab.count(css(".questions select")) == 3
}
