import test_tabs { BrowserTab, css, open_tab }

with test_tabs

const other_looks = "This species has other looks too."

fn picture(tab: BrowserTab) -> Text {
  tab.attribute(css(".answer .portrait"), "aria-label") else panic("a picture has no description")
}

test "a settled label is pictured in a form that its name covered, and told of any other looks" {
  set_time_limit(2m)
  tab = open_tab("/?page=trace&name=Aurelissa+spinilabris&date=1940")
  expect tab.texts(css(".answer h3")) == ["Aurelissa devia"]
  expect picture(tab).starts_with("Color: Copper. Markings: Eye-spotted.")
  expect picture(tab).contains("Antennae: Threadlike") and tab.is_visible(other_looks)
  expect tab.count(css(".answer .shell-copper")) == 1

  tab.visit("/?page=trace&name=Chrysalba+picta&date=1950")
  expect picture(tab).starts_with("Color: Green. Markings: Spotted.")
  expect not tab.is_visible(other_looks)
}

test "one trait can lift a caution, change the picture and narrow the tracer's line" {
  set_time_limit(2m)
  tab = open_tab("/?page=trace&name=Taurella+rex&date=2022&year=1948")
  filed = "In 1948, it would have been filed under Aurelissa vidua"
  expect tab.texts(css("h1")) == ["Today it is Taurella rex"]
  expect tab.has_text(css(".caution"), "Taurella regulus")
  expect picture(tab).contains("Shape: Stout") and picture(tab).contains("Head: Horned")
  expect tab.is_visible(other_looks) and tab.texts(css(".filing")) == ["{filed} or Cornavia rex."]
  tab.type("Head", "Bare")
  expect tab.count(css(".caution")) == 0
  expect picture(tab).contains("Shape: Oval") and picture(tab).contains("Head: Bare")
  expect tab.texts(css(".filing")) == ["{filed}."]
}
