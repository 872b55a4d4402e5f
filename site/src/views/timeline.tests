import test_tabs { css, open_tab, wait }

with test_tabs

test "the arrows step from one monograph to the next" {
  tab = open_tab("/?year=1947")
  tab.click("Next monograph")
  expect tab.texts(css(".latest-work span"))
    == ["Grimsdale, 1948: Too Many Beetles", "195 species in all (−64)"]
  expect tab.count(css(".specimen")) == 195
  tab.click("Previous monograph")
  expect tab.value("Year") == "1939" and tab.count(css(".specimen")) == 259
}

test "playing starts over from 1901, and stops when the slider is moved" {
  tab = open_tab("/?only=nyberg")
  tab.click("Play the century")
  expect tab.value("Year") == "1901"
  wait(2.5s)
  expect tab.value("Year") == "1911"
  tab.type("Year", "2015")
  wait(5s)
  expect tab.value("Year") == "2015"
  tab.click("Play the century")
  wait(5s)
  expect tab.value("Year") == "2027" and tab.is_visible("Play the century")
}
