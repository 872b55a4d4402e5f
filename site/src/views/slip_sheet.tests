import test_tabs { css, open_tab }
import ./drawer_helpers { open_drawer, seven, slips_on }

with test_tabs

test "each Ready row gets a slip, whichever state is listed, and the screen counts the others" {
  set_time_limit(2m)
  tab = open_drawer(seven)
  tab.click("Ambiguous 2")
  tab.click("Print slips")
  expect slips_on(tab) == [
    "D2 | Aurelissa montana | Voss, 1922 | Labeled Aurelissa picta",
    "D4 | Chrysalba picta | (Thorne, 1901) | Labeled Chrysalba picta",
  ]
  expect tab.texts(css(".slips i")) == ["Aurelissa montana", "Chrysalba picta"]
  expect tab.texts(css(".standfirst")) == ["Each Ready row gets a slip. 5 rows got none."]
  expect tab.is_enabled("Print")
}

test "a corrected row's slip has the name as it was pasted" {
  set_time_limit(2m)
  tab = open_drawer(seven)
  tab.click("Open D5")
  tab.click(css(".guesses button", text: "Aurelissa picta"))
  tab.click("Back to the drawer")
  tab.click("Print slips")
  expect slips_on(tab)[2] == "D5 | Aurelissa insularis | Voss, 1911 | Labeled Aurelisa picta"
}

test "there's nothing to print from an empty drawer" {
  tab = open_tab("/?page=slips")
  expect tab.texts(css("h1")) == ["0 slips"] and tab.is_disabled("Print")
}

test "only the slips are printed" {
  set_time_limit(2m)
  tab = open_drawer(seven)
  tab.click("Print slips")
  tab.set_printing(true)
  expect tab.texts(css("body")) == [tab.texts(css(".slips li")).join(" ")]
  expect tab.count(css(".slips li")) == 2 and tab.bounding_box(css(".slips")).y < 1.0
}
