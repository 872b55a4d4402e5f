// Each control builds a link of its own, and any of them could drop the filters.
import test_tabs { css, open_tab, wait }

with test_tabs

const filtered = "only=voss.green.blue"

test "every way of moving the year keeps the screen, the label, its clues and the filters" {
  set_time_limit(2m)
  label = "name=Aurelissa+picta&date=1925%3F&seen=great-wood.green&"
  rest = each(
    "",
    "page=index&",
    "page=trace&{label}",
    "page=fumosa&{label}",
    "page=trace&{label}books=older&",
  )
  tab = open_tab("/?{rest}{filtered}")
  tab.type("Year", "1947")
  expect tab.address() == "/?{rest}year=1947&{filtered}"
  tab.click("Next monograph")
  expect tab.address() == "/?{rest}year=1948&{filtered}"
  tab.click("Previous monograph")
  expect tab.address() == "/?{rest}year=1939&{filtered}"
  tab.type("Year", "2020")
  tab.click("Play the century")
  wait(5s)
  expect tab.address() == "/?{rest}{filtered}"
  tab.click("Play the century")
  tab.click("Pause")
  expect tab.address() == "/?{rest}year=1901&{filtered}"
}

test "entering a label, describing its specimen and putting it away keep the year and the filters" {
  set_time_limit(2m)
  tab = open_tab("/?page=fumosa&year=1950&{filtered}")
  tab.type("Name on the label", "Aurelissa picta")
  tab.click("Trace it")
  tab.type("Color", "Blue")
  expect tab.address() == "/?page=fumosa&name=Aurelissa+picta&seen=blue&year=1950&{filtered}"
  tab.click("Put the label away")
  expect tab.address() == "/?page=fumosa&year=1950&{filtered}"
}

test "a link that has to change the year keeps the filters" {
  tab = open_tab("/?page=trace&name=Aurelissa+picta&year=1950&{filtered}")
  tab.click(css(".candidate a", text: "Aurelissa fumosa"))
  expect tab.address() == "/?page=fumosa&{filtered}"
}

test "the index keeps its search while one of its names is traced" {
  set_time_limit(2m)
  tab = open_tab("/?page=index")
  tab.type(css("input[type=search]"), "picta")
  tab.click("Aurelissa picta")
  tab.back()
  expect tab.value(css("input[type=search]")) == "picta"
}

test "Back returns to each screen just as it was left" {
  set_time_limit(2m)
  page = each("catalog", "trace", "fumosa", "index")
  tab = open_tab("/?page={page}&{filtered}")
  match page {
    "catalog" => tab.click("Great Wood")
    "index" => {
      tab.type(css("input[type=search]"), "Thorne")
      tab.click("First used")
      tab.click("Page 3")
      tab.click("Columns")
      tab.click(css("label, [role=menuitemcheckbox], [role=option]", text: "Author"))
      tab.press("escape")
      expect tab.count(css("th")) == 4
    }
    else => {
      tab.type("Name on the label", "Aurelissa picta")
      tab.click("Trace it")
      tab.type("Color", "Blue")
    }
  }

  tab.type("Year", "1950")
  left = tab.texts(css("main"))
  tab.click(if page == "index" { "Catalog" } else { "Index of names" })
  expect tab.texts(css("main")) != left
  tab.back()
  expect tab.texts(css("main")) == left
}

test "going back while the century plays doesn't lose the label ahead" {
  set_time_limit(2m)
  tab = open_tab("/?page=trace&year=1950")
  tab.click("Play the century")
  tab.type("Name on the label", "Aurelissa picta")
  tab.click("Trace it")
  tab.back()
  wait(3s)
  tab.forward()
  expect tab.value("Name on the label") == "Aurelissa picta"
}

test "on every screen, the page stays where Back puts it, until it's played again" {
  set_time_limit(2m)
  start = "/?{each("", "page=index&", "page=trace&", "page=fumosa&")}year=1950&{filtered}"
  tab = open_tab(start)
  for _ in 0..2 {
    tab.click("Play the century")
    wait(3s)
    expect tab.value("Year") == "1957"
    tab.back()
    wait(3s)
    expect tab.address() == start
  }
}
