// Follows README.md's two examples, step by step.
import test_tabs { BrowserTab, css, open_tab }
import ./drawer_helpers { entries, entries_in, four, open_drawer }
import ./label_helpers { trace_on }

with test_tabs

test "README.md's label is traced as it says" {
  set_time_limit(2m)
  tab = open_tab("/")
  tab.click("Trace a label")
  trace_on(tab, "Aurelissa picta", "1908")
  expect tab.texts(css("h1")) == ["Today it could be any of 4 species"]
  tab.type("Caught in", "Ash Mountains")
  expect tab.texts(css("h1")) == ["Today it is Aurelissa montana"]
  trace_on(tab, "Aurelissa picta", "1925")
  expect tab.texts(css("h1")) == ["Today it is Chrysalba picta"]
  expect tab.texts(css(".caution i"))
    == ["Aurelissa montana", "Aurelissa insularis", "Aurelissa fumosa"]
}

fn standing(tab: BrowserTab) -> List<Text> { tab.texts(css("h1, .row-bar b")) }

test "README.md's drawer is settled and tallied as it says" {
  set_time_limit(2m)
  tab = open_drawer(four)
  expect tab.texts(css("tbody .state")) == ["Ambiguous", "Ambiguous", "Doesn’t fit", "Ready"]
  tab.click("Open C3")
  tab.type("Caught in", "Great Wood")
  tab.type("Markings", "Striped")
  expect standing(tab) == ["Today it is Aurelissa montana", "C3: Ready"]
  tab.click("Next to settle")
  tab.type("Caught in", "Amber Coast")
  expect standing(tab) == ["Today it is Taurella rex", "B2: Ready"]
  tab.click("Next to settle")
  tab.click("Allow for older books")
  expect standing(tab) == ["Today it is Aurelissa montana", "A1: Ready"]
  tab.click("Back to the drawer")
  expect entries(tab) == ["Aurelissa montana C3, A1", "Chrysalba picta D4", "Taurella rex B2"]
  expect entries_in(tab, 1948)
    == ["Aurelissa insularis C3, A1", "Aurelissa vidua B2", "Chrysalba picta D4"]
}
