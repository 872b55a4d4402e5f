import csv
import test_tabs { css, open_tab }
import ./drawer_helpers {
  add, counts, entries, jewels, numbers, open_drawer, rows, seven, seven_rows,
}

with test_tabs

test "each pasted line is traced, whether it has bars or tabs, and is kept through a reload" {
  set_time_limit(2m)
  tab = open_drawer(seven.replace("|", each("|", "\t")))
  expect rows(tab) == seven_rows and tab.value("Specimens to add") == ""
  tab.reload()
  expect rows(tab) == seven_rows and tab.texts(css("h1")) == ["7 specimens"]
}

test "the slider and the filters change none of the drawer's rows, and survive the visit" {
  set_time_limit(2m)
  tab = open_tab("/?year=1910&only=red")
  tab.click("Drawer")
  expect tab.texts(css("h1")) == ["The drawer is empty"]
  add(tab, seven)
  expect rows(tab) == seven_rows
  tab.click("Catalog")
  expect tab.address() == "/?year=1910&only=red"
}

test "refused lines stay in the box with their reasons, and the others are added" {
  set_time_limit(2m)
  tab = open_drawer(seven)
  too_long = "D10 | Taurella rex | 1990 | Amber Coast | male"
  add(tab, "d1 | Taurella rex\nD8\nD9 | Chrysalba picta\nD9 | Taurella rex\n{too_long}")
  expect tab.texts(css("form [role=status]")) == ["Added 1 row. Refused 4 lines."]
  tab.click("Trace a label")
  tab.back()
  expect rows(tab) == seven_rows + ["D9 | Chrysalba picta |  | Chrysalba picta |  | Ready"]
  expect tab.value("Specimens to add") == "d1 | Taurella rex\nD8\nD9 | Taurella rex\n{too_long}"
  expect tab.texts(css(".refusals li")) == [
    "d1 | Taurella rex That number is already in the drawer.",
    "D8 It has no name.",
    "D9 | Taurella rex That number is already in the drawer.",
    "{too_long} It has more than four fields.",
  ]
}

test "twins from the region that they share have no question left" {
  tab = open_drawer("T1 | Nasuvia gemina | 1964 | Ash Mountains")
  expect rows(tab)[0].ends_with("| Ambiguous No question tells them apart.")
}

test "each state has a count, and can be listed alone without changing the counts or the tally" {
  set_time_limit(2m)
  tab = open_drawer(seven)
  for (button, listed) in [
    ("Ready 2", "D2 D4"),
    ("Caution 1", "D3"),
    ("Ambiguous 2", "D1 D7"),
    ("Doesn’t fit 1", "D6"),
    ("Unknown name 1", "D5"),
    ("All 7", "D1 D2 D3 D4 D5 D6 D7"),
  ] {
    tab.click(button)
    expect numbers(tab).join(" ") == listed and tab.texts(css("[aria-pressed=true]")) == [button]
    expect counts(tab) == "All 7, Ready 2, Caution 1, Ambiguous 2, Doesn’t fit 1, Unknown name 1"
    expect entries(tab) == ["Aurelissa montana D2", "Chrysalba picta D4"]
  }
}

test "a removed row's number can be used again, by a new row at the end" {
  set_time_limit(2m)
  tab = open_drawer(seven)
  tab.click("Remove D2")
  expect entries(tab) == ["Chrysalba picta D4"]
  add(tab, "D2 | Aurelissa picta | 1908")
  tab.reload()
  expect rows(tab) == [seven_rows[0]] + seven_rows[2..] + [seven_rows[0].replace("D1", "D2")]
}

test "the drawer is emptied only once that's confirmed, and the next one is listed in full" {
  set_time_limit(2m)
  tab = open_drawer(seven)
  tab.click("Empty the drawer")
  tab.click("Cancel")
  expect rows(tab) == seven_rows
  tab.click("Caution 1")
  tab.type(css("input[type=search]"), "Thorne")
  tab.click("Empty the drawer")
  tab.click("Empty it")
  expect rows(tab).is_empty()
  if each(true, false) { tab.reload() }
  expect tab.texts(css("h1")) == ["The drawer is empty"]
  add(tab, seven)
  expect rows(tab) == seven_rows
}

test "the CSV file has every row, whichever state is listed, and names only the Ready ones" {
  set_time_limit(2m)
  tab = open_drawer(seven)
  tab.click("Ambiguous 2")
  tab.click("Download CSV")
  [file] = tab.downloads() else panic("one file should have been downloaded")
  expect file.name == "drawer.csv" and file.text().starts_with("\u{feff}")
  expect csv.rows(file.text(), ',').map(cells => cells.join("|")) == [
    "Number|Name as pasted|Date as pasted|Locality as pasted|Name as traced|Date as traced|Evidence|Older books|State|Name today|Citation|Possible species|Cautioned species",
    "D1|Aurelissa picta|1908||Aurelissa picta|1908||No|Ambiguous|||{jewels}|",
    "D2|Aurelissa picta|1908|ash mountains|Aurelissa picta|1908|Ash Mountains|No|Ready|Aurelissa montana|Voss, 1922|Aurelissa montana|",
    "D3|Aurelissa picta Thorne, 1901|14.vii.1925|Great Wood|Aurelissa picta Thorne, 1901|14.vii.1925|Great Wood|No|Caution|||Chrysalba picta|Aurelissa montana",
    "D4|Chrysalba picta|1950||Chrysalba picta|1950||No|Ready|Chrysalba picta|(Thorne, 1901)|Chrysalba picta|",
    "D5|Aurelisa picta|1908|Gull Islands|Aurelisa picta|1908|Gull Islands|No|Unknown name||||",
    "D6|Aurelissa picta|1925|Ash Mountains|Aurelissa picta|1925|Ash Mountains|No|Doesn’t fit|||Chrysalba picta|Aurelissa montana",
    "D7|Aurelissa picta|c. 1925|near Great Wood|Aurelissa picta|c. 1925||No|Ambiguous|||{jewels}|",
  ]
}

test "a double click removes one row, though the next moves under the pointer" {
  set_time_limit(2m)
  tab = open_drawer("A | Chrysalba picta\nB | Chrysalba picta\nC | Chrysalba picta")
  expect tab.bounding_box(css("tbody")).height > 0.0
  tab.double_click("Remove A")
  expect numbers(tab) == ["B", "C"]
}

test "the screen says so if the saved drawer can't be read, and doesn't destroy it" {
  tab = open_tab("/?page=drawer")
  tab.store(:unsent, "drawer", `{"rows": [{"pas`)
  tab.reload()
  expect tab.has_text(css("main"), "couldn’t be read")
  add(tab, seven)
  expect rows(tab) == seven_rows and not tab.has_text(css("main"), "couldn’t be read")
  expect tab.stored(:unsent, "drawer.unread") == `{"rows": [{"pas`
}

test "if the browser has no room, the page says so, and the rows can still be taken away" {
  tab = open_tab("/?page=drawer")
  tab.set_storage_full(true)
  add(tab, seven)
  expect rows(tab) == seven_rows and tab.has_text(css("body"), "couldn't be saved")
}

test "the drawer's screens fit a phone, even with a long number and a long name" {
  set_time_limit(2m)
  number = "9".repeat(60)
  tab = open_drawer("{seven}\n{number} | Chrysalba picta\nD9 | {"x".repeat(80)}\n{number}")
  tab.resize(360, 740)
  expect not tab.overflows_horizontally(css("html"))
  for page in ["slips", "trace&row={number}", "trace&row=D9", "trace&row={number}0"] {
    tab.visit("/?page={page}")
    expect (page, tab.overflows_horizontally(css("html"))) == (page, false)
  }
}

test "random use doesn't break the drawer" {
  set_time_limit(3m)
  tab = open_drawer(seven)
  if each(true, false) { tab.click("Open D3") }
  tab.run_random_steps(25)
}

test "a refused line can be put right in the box, and the others keep their reasons" {
  tab = open_drawer("D8\n D9 ")
  tab.type("Specimens to add", "D8 | Chrysalba picta\n D9 ")
  expect tab.texts(css(".refusals li")) == ["D9 It has no name."]
  tab.click("Add to the drawer")
  expect numbers(tab) == ["D8"] and tab.value("Specimens to add") == " D9 "
}

test "a drawer that an earlier version saved still opens" {
  pasted = `{"number":"A1","name":"Aurelisa picta","date":"1925","locality":"Ash Mountains"}`
  evidence = `"evidence":[{"region":"mountains"},{"markings":"stripes"}]`
  label = `{"name":"Aurelissa picta","date":"1925",` + evidence + `,"allows_older_books":true}`
  tab = open_tab("/?page=drawer")
  tab.store(:unsent, "drawer", `{"rows":[{"pasted":` + pasted + `,"label":` + label + "}]}")
  tab.reload()
  expect rows(tab) == [
    "A1 | Aurelisa picta 1925 · Ash Mountains Traced as Aurelissa picta · 1925 | "
      + "Ash Mountains, Striped Older books allowed for | Aurelissa montana |  | Ready",
  ]
}
