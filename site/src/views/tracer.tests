// No claim says what a view draws, so these read the page back.
import test_tabs { BrowserTab, css, open_tab }
import ../fauna/fauna { binomial_of, concept_of, name_bearer }
import ../fauna/plain_trace { Trail, plain_trail }
import ../fauna/tangles { Tangle }
import ../rules/features { Feature, all_features }
import ./label_helpers { label_on, lit_ribbons, trace_on }

with test_tabs

fn ribbon_of(id: Int) -> Text {
  end: Text = if concept_of(id).until is some(until) { "{until}" } else { "today" }
  ".ribbon[aria-label='{binomial_of(id)}, {concept_of(id).from} to {end}']"
}

fn expect_chart(tab: BrowserTab, trail: Trail) {
  for (look, ids) in [
    (".glow-lit", trail.lit),
    (".glow-faded", trail.pale),
    (" .pin", trail.pinned),
  ] {
    expect (look, tab.count(css(".ribbon{look}"))) == (look, ids.size)
    for id in ids { expect tab.count(css("{ribbon_of(id)}{look}")) == 1 }
  }

  var lit_joints = 0
  for child in trail.lit {
    for parent in concept_of(child).parents.filter(id => trail.lit.has(id)) {
      expect tab.count(css(".joint.glow-lit [fill='url(#joint-{parent}-{child})']")) == 1
      lit_joints += 1
    }
  }

  expect tab.count(css(".joint.glow-lit")) == lit_joints
}

fn question_for(clue: Feature) -> Text {
  if clue is :region(_) { "Caught in" } else { clue.facet().label }
}

test "each highlighted difference settles the label by itself, and lights just its own path" {
  set_time_limit(3m)
  tangle = each(Tangle.all)
  unsettled = plain_trail(tangle.binomial, tangle.dated, [])
  own_page = name_bearer(unsettled.candidates[0]).epithet
  page = if each(true, false) { "trace" } else { own_page }
  tab = open_tab(label_on(page, tangle.binomial, "{tangle.dated}"))
  expect_chart(tab, unsettled)
  for column, id in unsettled.candidates {
    settling = all_features.filter(
      clue => clue is not :genus(_) | :author(_)
        and plain_trail(tangle.binomial, tangle.dated, [clue]).possible == [id]
    )
    expect tab.texts(css(".candidate:nth-child({column + 1}) mark"))
      == settling.map(clue => clue.label())
    for clue in settling {
      tab.type(question_for(clue), clue.label())
      expect tab.texts(css(".answer h3")) == [binomial_of(id)]
      expect tab.count(css(".ruled-out")) == unsettled.candidates.size - 1
      expect tab.is_visible("Today it is {binomial_of(id)}")
      expect_chart(tab, plain_trail(tangle.binomial, tangle.dated, [clue]))
      tab.type(question_for(clue), "Not known")
    }
  }

  expect tab.count(css(".answer, .ruled-out")) == 0
  expect_chart(tab, unsettled)
}

test "older meanings are pinned and followed just while they're allowed for, even in another family" {
  set_time_limit(2m)
  (page, name, year) = each(
    ("trace", "Aurelissa picta", 1925),
    ("trace", "Chrysalba egregia", 2000),
    ("obscura", "Noctivella obscura", 1958),
  )
  tab = open_tab(label_on(page, name, "{year}"))
  tab.click("Allow for older books")
  expect_chart(tab, plain_trail(name, year, [], allows_older_books: true))
  tab.click("Stop allowing for older books")
  expect_chart(tab, plain_trail(name, year, []))
}

test "a label's date decides which ribbons light up" {
  set_time_limit(2m)
  tab = open_tab("/?page=trace")
  expect tab.is_disabled("Trace it")
  trace_on(tab, "aurelissa picta Thorne", "14.vii.1908")
  expect tab.texts(css("h1")) == ["Today it could be any of 4 species"]
  expect lit_ribbons(tab).join(" ")
    == "picta picta montana picta insularis montana insularis fumosa"
  expect tab.texts(css(".glow-unlit > g > .epithet")) == ["insularis"]
  expect tab.texts(css(".standfirst")) == [
    "In 1908, Aurelissa picta meant what Thorne had meant by it in 1901. "
      + "That held until Voss’s revision of 1922.",
  ]
  expect tab.count(css(".pin")) == 1 and tab.count(css(".joint.glow-unlit")) == 1
  tab.type("Year", "1950")
  expect tab.texts(css(".filing"))
    == ["In 1950, it would have been filed under Aurelissa insularis or Chrysalba picta."]
  trace_on(tab, "Aurelissa picta", "1925")
  expect tab.texts(css("h1")) == ["Today it is Chrysalba picta"]
  expect lit_ribbons(tab) == ["picta", "picta"]
  tab.back()
  expect tab.value("Date on the label") == "14.vii.1908"
}

test "a doubtful date rules nothing out, and the page says why" {
  set_time_limit(2m)
  doubts = [
    ("", "has no date"),
    ("'25", "one full year"),
    ("2925", "one full year"),
    ("1960", "wasn’t in use in 1960"),
    ("1922", "had 2 meanings"),
  ]
  tab = open_tab("/?page=trace")
  for (date, reason) in doubts {
    trace_on(tab, "Aurelissa picta", date)
    expect tab.texts(css("h1")) == ["Today it could be any of 4 species"]
    expect tab.has_text(css(".standfirst"), reason)
  }
}

test "a label with an approximate date stays ambiguous until its locality settles it" {
  set_time_limit(2m)
  tab = open_tab("/?page=trace")
  trace_on(tab, "Aurelissa picta", "before 1925")
  expect tab.texts(css("h1")) == ["Today it could be any of 4 species"]
  tab.type("Caught in", "Ash Mountains")
  expect tab.texts(css("h1")) == ["Today it is Aurelissa montana"]
}

test "the page says that an approximate date gave no clear year, even with a sole candidate" {
  set_time_limit(2m)
  tab = open_tab("/?page=trace")
  trace_on(tab, "Aurelissa devia", "c. 1923")
  expect tab.texts(css("h1")) == ["Today it is Aurelissa devia"]
  expect tab.texts(css(".standfirst")) == [
    "The date gave no clear year, so every meaning that Aurelissa devia has had is followed. "
      + "You can type the year alone if you’re sure of it: one full year, up to 2027.",
  ]
}

test "each sample label is a tangle with several candidates" {
  tab = open_tab("/?page=trace")
  for tangle, total in [4, 3, 2, 2, 3, 2] {
    tab.click(css("li:nth-child({tangle + 1}) > .sample"))
    expect tab.count(css(".candidate")) == total
  }
}
