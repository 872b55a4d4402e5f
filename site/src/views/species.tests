import test_tabs { css, open_tab }
import ../drawing/anatomy { build_of }
import ../drawing/atlas { outline_of }
import ./label_helpers { label_on, lit_ribbons, trace_on }

with test_tabs

test "the traits of a species' other forms can be reached by the keyboard" {
  tab = open_tab("/?page=rex&year=1990&only=red")
  tab.focus("Year")
  tab.press("tab")
  tab.press("enter")
  expect tab.texts(css(".portrait .state"))
    == ["Copper", "Unmarked", "Oval", "Fanned", "Bare", "Over 20 mm"]
  expect tab.texts(css("h1")) == ["Taurella rex"]
  expect tab.address() == "/?page=vidua&year=1990&only=red"
}

test "a species' page has its traits and its range, and keeps the filters for the way back" {
  tab = open_tab("/?year=1930&only=striped")
  tab.click("Aurelissa montana")
  expect tab.texts(css("h1, .citation")) == ["Aurelissa montana", "Voss, 1922"]
  expect tab.texts(css(".portrait .state"))
    == ["Green", "Striped", "Oval", "Threadlike", "Bare", "10 to 20 mm"]
  expect tab.count(css(".portrait .shell-green")) == 1
  expect tab.texts(css("text.inhabited")) == ["Great Wood", "Ash Mountains"]
  tab.click("Beetle Names Through Time")
  expect tab.is_checked("Striped") and tab.value("Year") == "1930"
}

test "the slider changes a beetle's name and its known range" {
  tab = open_tab("/?page=fumosa")
  expect tab.texts(css("text.inhabited")) == ["Amber Coast", "Cinder Isles"]
  tab.type("Year", "1950")
  expect tab.texts(css("h1")) == ["Aurelissa insularis"]
  expect tab.texts(css(".biography .current")) == ["1948 Merged under Aurelissa insularis"]
  expect tab.count(css(".land.inhabited")) == 5 and tab.count(css(".forms .beetle")) == 2
  tab.type("Year", "1910")
  expect tab.has_text(css(".profile .kicker"), "Unknown in 1910")
    and tab.count(css(".land.inhabited")) == 0
}

test "the portrait and the map are drawn from the beetle's own traits and range" {
  tab = open_tab("/?page=marchettii")
  build = build_of(:slender)
  expect tab.attribute(css(".portrait .beetle > :first-child .markings"), "d")
    == build.markings(:chevrons)
  expect tab.attribute(css(".portrait .beetle > :first-child .antenna"), "d")
    == build.antenna(:whip)
  expect tab.attribute(css(".land.inhabited"), "d") == outline_of(:cinder)
  expect tab.count(css(".portrait .weapon")) == 0
  tab.visit("/?page=rex")
  expect tab.attribute(css(".portrait .beetle > :first-child .weapon"), "d")
    == build_of(:stout).weapon(:horn)
}

test "a species' page lights its own chart, and sends other labels to the tracer" {
  set_time_limit(2m)
  tab = open_tab("/?page=fumosa")
  trace_on(tab, "Aurelissa picta", "1925")
  expect tab.texts(css("h1")) == ["Aurelissa fumosa"] and lit_ribbons(tab) == ["picta", "picta"]
  tab.click("Put the label away")
  expect lit_ribbons(tab) == ["insularis", "insularis", "fumosa"]
    and tab.value("Name on the label") == ""
  trace_on(tab, "Noctivella obscura", "1941")
  expect tab.texts(css("h1")) == ["Today it could be any of 3 species"]
    and tab.count(css(".pin")) == 2
}

test "a beetle's page has every ribbon of a label from its address, even in another family" {
  tab = open_tab(label_on("obscura", "Noctivella obscura", "1941"))
  expect tab.count(css(".pin")) == 2
  expect tab.texts(css(".glow-lit .today .epithet")) == ["obscura", "marchettii", "lucerna"]
  tab.click("Put the label away")
  expect tab.texts(css(".today .epithet")) == ["obscura"]
}
