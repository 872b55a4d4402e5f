import test_tabs { css, open_tab }
import ./label_helpers { jewel_label }

with test_tabs

test "the ribbon chart lights the names that a beetle has carried, and annotates each revision" {
  tab = open_tab("/?page=vidua")
  expect tab.texts(css(".annotations b")) == ["1901", "1917", "1961", "1983", "2021"]
  expect tab.texts(css(".deed")) == ["Described", "Described", "Moved", "Merged", "Split"]
  expect tab.texts(css(".annotations p"))[2] == "Okafor moves rex to Taurella."
  expect tab.texts(css(".glow-lit > g > .epithet")) == ["vidua", "rex", "rex"]
  expect tab.count(css(".joint")) == 5 and tab.count(css(".joint.glow-lit")) == 2
  expect tab.texts(css(".today .epithet")) == ["rex", "regulus"]
}

test "a ribbon leads to its name, in a year when that was accepted" {
  tab = open_tab("/?page=vidua")
  tab.click("Cornavia rex, 1901 to 1961")
  expect tab.texts(css("h1")) == ["Cornavia rex"] and tab.value("Year") == "1901"
}

test "a real browser draws the ribbons" {
  tab = open_tab("/?page=obscura")
  expect tab.bounding_box(css(".band")).width > 500.0
  expect tab.is_visible("Nobody has seen a reason to change that.")
}

test "the chart's cursor follows the slider" {
  tab = open_tab("/?page=montana&year=1922")

  // 1922 begins the third of six columns, which are 170 wide.
  expect tab.attribute(css(".cursor"), "transform") == "translate(340 0)"
  tab.type("Year", "2027")
  expect tab.attribute(css(".cursor"), "transform") == "translate(1020 0)"
}

test "ribbons that the specimen rules out are pale, and those out of reach are gray" {
  tab = open_tab(jewel_label)
  tab.type("Color", "Green")
  expect tab.texts(css(".glow-faded > g > .epithet")) == ["insularis", "fumosa"]
  expect tab.attribute(css(".ribbon.glow-unlit"), "aria-label")
    == "Aurelissa insularis, 1911 to 1948"
}
