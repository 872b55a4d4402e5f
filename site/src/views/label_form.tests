import test_tabs { css, open_tab }
import ./drawer_helpers { four, open_drawer }
import ./label_helpers { trace_on }

with test_tabs

test "the front page traces a label, and keeps the filters meanwhile" {
  tab = open_tab("/?only=nyberg")
  trace_on(tab, "Aurelissa vidua", "1925")
  expect tab.texts(css(".candidate h3")) == ["Taurella rex", "Taurella regulus"]
  tab.click("Catalog")
  expect tab.is_checked("Nyberg")
}

test "a name that's typed on the front page, and not entered, doesn't follow to the tracer" {
  set_time_limit(2m)
  tab = open_tab("/")
  tab.type("Name on the label", "Taurella rex")
  tab.click("Trace a label")
  expect tab.value("Name on the label") == "" and tab.value("Date on the label") == ""
  expect tab.texts(css("h1")) == ["What does the label say?"]
}

test "the form keeps the focus as Back and Forward go between a row and a label of its own" {
  set_time_limit(2m)
  tab = open_drawer(four)
  tab.click("Open C3")
  tab.click("Trace a label")
  tab.focus("Date on the label")
  tab.back()
  expect tab.is_visible("Correct it") and tab.is_focused("Date on the label")
  tab.forward()
  expect tab.is_visible("Trace it") and tab.is_focused("Date on the label")
}
