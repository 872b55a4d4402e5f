import test_tabs { css, open_tab }

with test_tabs

test "the index gives a name's standing in the chosen year, and its candidates today" {
  tab = open_tab("/?page=index")
  tab.type(css("input[type=search]"), "vidua")
  expect tab.texts(css("tbody td")) == [
    "Aurelissa vidua",
    "Pellew, 1917",
    "1917",
    "Synonym of Taurella rex",
    "Taurella rex, Taurella regulus",
  ]
  tab.type("Year", "1982")
  expect tab.texts(css("tbody td"))[3] == "Accepted"
  tab.type("Year", "1916")
  expect tab.texts(css("tbody td"))[3] == "Not yet used"
  tab.click("Aurelissa vidua")
  expect tab.texts(css(".candidate h3")) == ["Taurella rex", "Taurella regulus"]
}
