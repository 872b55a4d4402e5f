// These go across the screens. Each screen's own tests are in views/, under its subject's name.
import test_tabs { css, open_tab }
import ./views/label_helpers { jewel_label }

with test_tabs

test "every screen fits a phone" {
  set_time_limit(2m)
  tab = open_tab("/?only=nyberg")
  tab.resize(360, 740)
  for path in ["/?only=nyberg", "/?page=montana&year=1950", jewel_label, "/?page=index"] {
    tab.visit(path)
    expect not tab.overflows_horizontally(css("html"))
  }
}

test "random use doesn't break any screen" {
  set_time_limit(3m)
  tab = open_tab(each("/?only=nyberg", "/?page=argus", "/?page=index", jewel_label))
  tab.run_random_steps(25)
}

test "a link from far down a page opens the next one at its top" {
  tab = open_tab(jewel_label)
  tab.click(css(".candidate a", text: "Aurelissa fumosa"))
  expect tab.texts(css("h1")) == ["Aurelissa fumosa"]
  expect 100.0 < tab.bounding_box(css("h1")).y < 400.0
}

test "no screen has a tooltip on something that a keyboard can't reach" {
  set_time_limit(2m)
  tab = open_tab(each("/?only=nyberg", "/?page=rex&year=1990", "/?page=index", jewel_label))
  expect tab.count(css("[title]:not(a[href], button, input, select), svg title")) == 0
}
