import test_tabs { BrowserTab, css, open_tab, role }
import ./label_helpers { label_on }

with test_tabs

// Returns the verdict, and anything about older books that stands directly under it.
fn verdict(tab: BrowserTab) -> List<Text> {
  tab.texts(
    css(".beside-form h1, .beside-form h2, h1 + .older-books > span, h2 + .older-books > span")
  )
}

const could_also_be = "If it was named from an older book, it could also be"
const misfit = "The specimen doesn’t fit its label"

test "the caution names just the older-book species that fit, in the tracer and on a beetle's page" {
  set_time_limit(2m)
  tab = open_tab(label_on(each("trace", "fumosa"), "Aurelissa picta", each("1923", "1925")))
  settled = "Today it is Chrysalba picta"
  expect verdict(tab) == [
    settled,
    "{could_also_be} Aurelissa montana, Aurelissa insularis or Aurelissa fumosa, going by Thorne, 1901.",
  ]
  tab.type("Caught in", "Great Wood")
  expect verdict(tab) == [settled, "{could_also_be} Aurelissa montana, going by Thorne, 1901."]
  tab.type("Markings", "Spotted")
  expect verdict(tab) == [settled]
}

test "an older book explains a specimen that doesn't fit, but only if one of its species does" {
  set_time_limit(2m)
  tab = open_tab(label_on("trace", "Aurelissa picta", "1925"))
  tab.type("Markings", "Striped")
  expect verdict(tab) == [
    misfit,
    "An older book would explain the specimen as Aurelissa montana, going by Thorne, 1901.",
  ]
  tab.type("Markings", "Not known")
  tab.type("Color", "Red")
  expect verdict(tab) == [misfit]
}

test "a label that already has every candidate gets no caution" {
  set_time_limit(2m)
  tab = open_tab(label_on("trace", "Aurelissa picta", each("1908", "1922", "1950", "c. 1925", "")))
  expect verdict(tab) == ["Today it could be any of 4 species"]
}

test "an ambiguous label gets a caution too" {
  expect verdict(open_tab(label_on("trace", "Chrysalba egregia", "2000"))) == [
    "Today it could be either of two species",
    "{could_also_be} Chrysalba otiosa, going by Voss, 1934.",
  ]
}

const insularis_of_2000: List<Text> = [
  "Today it is Aurelissa insularis",
  "{could_also_be} Aurelissa montana or Aurelissa fumosa, going by Grimsdale, 1948.",
]

test "a species that two older books lead to is named once, by the later of them" {
  expect verdict(open_tab(label_on("trace", "Aurelissa insularis", "2000"))) == insularis_of_2000
}

test "a namesake is an older meaning once it has been replaced, and not before it's coined" {
  set_time_limit(2m)
  name = each("Noctivella obscura", "Noctivella obscura Thorne")
  settled = "Today it is Noctivella obscura"
  tab = open_tab(label_on("trace", name, "1958"))
  expect verdict(tab) == [
    settled,
    "{could_also_be} Filivora marchettii or Filivora lucerna, going by Marchetti, 1930.",
  ]
  tab.visit(label_on("trace", name, "1920"))
  expect verdict(tab) == [settled]
}

const allow = "Allow for older books"
const stop_allowing = "Stop allowing for older books"
const allowed = "Older books are allowed for, so any earlier meaning of the name is followed too."

test "turning older books on or off changes nothing else in the address, and Back undoes it" {
  set_time_limit(2m)
  label = label_on(each("trace", "fumosa"), "Aurelissa picta Thorne", "1925") + "&seen=striped"
  (off, on) = ("{label}&year=1950&only=green", "{label}&books=older&year=1950&only=green")
  tab = open_tab(off)
  at_first = tab.texts(css("main"))
  tab.click(allow)
  expect tab.address() == on and verdict(tab) == ["Today it is Aurelissa montana", allowed]
  expect tab.value("Date on the label") == "1925" and tab.value("Markings") == "striped"
  expect tab.count(css(".candidate")) == 4
  tab.click(stop_allowing)
  expect tab.address() == off and tab.texts(css("main")) == at_first
  tab.back()
  expect tab.address() == on
  tab.back()
  expect tab.address() == off and verdict(tab)[0] == misfit
}

test "an older-book species is a candidate like any other, once it's allowed for" {
  set_time_limit(2m)
  tab = open_tab(label_on("trace", "Aurelissa picta", "1908"))
  comparison = css("h1, .questions, .candidate, mark")
  in_thornes_day = tab.texts(comparison)
  tab.visit(label_on("trace", "Aurelissa picta", "1925"))
  tab.click(allow)
  expect tab.texts(comparison) == in_thornes_day
}

test "allowing for older books pins no meaning that began after the label's year" {
  tab = open_tab(label_on("trace", "Chrysalba egregia", "2000"))
  tab.click(allow)
  expect verdict(tab) == ["Today it could be any of 3 species", allowed]
  expect tab.count(css(".caution")) == 0
  expect [1934, 1995, 2021].map(
    year => tab.count(css("[aria-label^='Chrysalba egregia, {year}'] .pin"))
  ) == [1, 1, 0]
}

test "older books stay allowed for through the slider, a reload and evidence, until a label is entered" {
  set_time_limit(2m)
  tab = open_tab(label_on(each("trace", "fumosa"), "Aurelissa picta", "1925") + "&only=green")
  tab.click(allow)
  tab.type("Year", "1950")
  tab.reload()
  expect verdict(tab) == ["Today it could be any of 4 species", allowed]
  tab.type("Caught in", "Great Wood")
  expect verdict(tab) == ["Today it could be either of two species", allowed]
  tab.type("Name on the label", "Aurelissa insularis")
  tab.type("Date on the label", "2000")
  tab.click("Trace it")
  expect verdict(tab) == insularis_of_2000 and tab.address().ends_with("&year=1950&only=green")
}

test "entering the same label again clears its evidence, and turns older books off" {
  set_time_limit(2m)
  label = label_on(each("trace", "fumosa"), "Aurelissa picta", "1925")
  tab = open_tab("{label}&seen=striped&books=older")
  tab.click("Trace it")
  expect tab.address() == label
}

test "the keyboard can turn older books on and off without losing its place" {
  tab = open_tab(label_on("trace", "Aurelissa picta", "1925"))
  tab.press_in(allow, "enter")
  expect tab.is_focused(stop_allowing)
  tab.press("enter")
  expect tab.is_focused(allow)
}

test "a question that only sets a cautioned species apart is asked, and can lift the caution" {
  set_time_limit(2m)
  tab = open_tab(label_on(each("trace", "egregia"), "Chrysalba egregia", "2000"))
  expect tab.has_text(css(".alike"), "antennae") and tab.is_visible(role(:field, "Antennae"))
  expect tab.has_text(css(".progress"), "A caution stands")
  tab.type("Antennae", "Combed")
  expect verdict(tab) == ["Today it could be either of two species"]
  expect tab.texts(css(".candidate:not(.ruled-out) h3"))
    == ["Chrysalba egregia", "Chrysalba autumnalis"]
  expect tab.texts(css(".progress")) == ["Still ambiguous: 2 of the 2 fit."]
  expect tab.value("Antennae") == "combed"
}

test "the line beside the questions mentions a caution, whatever the verdict" {
  set_time_limit(2m)
  mention = "A caution stands: by an older book, it could be Aurelissa montana."
  tab = open_tab(label_on("trace", "Aurelissa picta", "1925") + "&seen=great-wood")
  expect tab.texts(css(".progress")) == ["The name leads only to Chrysalba picta. {mention}"]
  tab.type("Markings", "Striped")
  expect tab.texts(css(".progress")) == [
    "No candidate fits all of that, so none is ruled out. Look again, or suspect the label. {mention}",
  ]
  tab.click(allow)
  expect tab.texts(css(".progress")) == ["That settles it: only Aurelissa montana fits."]
}

test "a striped picta that was named from Thorne's book in 1925 is offered its true species" {
  tab = open_tab("/?page=trace&name=Aurelissa+picta&date=1925&seen=great-wood.striped")
  expect tab.has_text(css(".beside-form header"), "Aurelissa montana")
}
