import test_tabs { css, open_tab }

with test_tabs

test "the catalog opens on today's species, each with its picture" {
  tab = open_tab("/")
  expect tab.count(css(".specimen .beetle")) == 288
  expect tab.is_visible("Chrysalba picta") and not tab.is_visible("Aurelissa vidua")
}
