import test_tabs { css, open_tab }

with test_tabs

test "the traits of a species' other forms can be reached by the keyboard" {
  tab = open_tab("/?page=rex&year=1990&only=red")
  tab.focus("Year")
  tab.press("tab")
  tab.press("enter")
  expect tab.texts(css(".portrait .state"))
    == ["Copper", "Unmarked", "Oval", "Fanned", "Bare", "Over 20 mm"]
  expect tab.texts(css("h1")) == ["Taurella rex"]
  expect tab.address() == "/?page=vidua&year=1990&only=red"
}
