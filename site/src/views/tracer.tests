// No claim says what a view draws, so these read the page back.
import test_tabs { BrowserTab, css, open_tab }
import ../drawing/anatomy { build_of }
import ../fauna/fauna { binomial_of, concept_of, name_bearer }
import ../fauna/plain_trace { Trail, plain_trail }
import ../fauna/tangles { Tangle }
import ../rules/features { Feature, all_features }
import ./label_helpers { jewel_label, label_on }

with test_tabs

fn ribbon_of(id: Int) -> Text {
  end: Text = if concept_of(id).until is some(until) { "{until}" } else { "today" }
  ".ribbon[aria-label='{binomial_of(id)}, {concept_of(id).from} to {end}']"
}

fn expect_chart(tab: BrowserTab, trail: Trail) {
  for (look, ids) in [
    (".glow-lit", trail.lit),
    (".glow-faded", trail.pale),
    (" .pin", trail.pinned),
  ] {
    expect (look, tab.count(css(".ribbon{look}"))) == (look, ids.size)
    for id in ids { expect tab.count(css("{ribbon_of(id)}{look}")) == 1 }
  }

  var lit_joints = 0
  for child in trail.lit {
    for parent in concept_of(child).parents.filter(id => trail.lit.has(id)) {
      expect tab.count(css(".joint.glow-lit [fill='url(#joint-{parent}-{child})']")) == 1
      lit_joints += 1
    }
  }

  expect tab.count(css(".joint.glow-lit")) == lit_joints
}

fn question_for(clue: Feature) -> Text {
  if clue is :region(_) { "Caught in" } else { clue.facet().label }
}

test "each highlighted difference settles the label by itself, and lights just its own path" {
  set_time_limit(3m)
  tangle = each(Tangle.all)
  unsettled = plain_trail(tangle.binomial, tangle.dated, [])
  own_page = name_bearer(unsettled.candidates[0]).epithet
  page = if each(true, false) { "trace" } else { own_page }
  tab = open_tab(label_on(page, tangle.binomial, "{tangle.dated}"))
  expect_chart(tab, unsettled)
  for column, id in unsettled.candidates {
    settling = all_features.filter(
      clue => clue is not :genus(_) | :author(_)
        and plain_trail(tangle.binomial, tangle.dated, [clue]).possible == [id]
    )
    expect tab.texts(css(".candidate:nth-child({column + 1}) mark"))
      == settling.map(clue => clue.label())
    for clue in settling {
      tab.type(question_for(clue), clue.label())
      expect tab.texts(css(".answer h3")) == [binomial_of(id)]
      expect tab.count(css(".ruled-out")) == unsettled.candidates.size - 1
      expect tab.is_visible("Today it is {binomial_of(id)}")
      expect_chart(tab, plain_trail(tangle.binomial, tangle.dated, [clue]))
      tab.type(question_for(clue), "Not known")
    }
  }

  expect tab.count(css(".answer, .ruled-out")) == 0
  expect_chart(tab, unsettled)
}

test "older meanings are pinned and followed just while they're allowed for, even in another family" {
  set_time_limit(2m)
  (page, name, year) = each(
    ("trace", "Aurelissa picta", 1925),
    ("trace", "Chrysalba egregia", 2000),
    ("obscura", "Noctivella obscura", 1958),
  )
  tab = open_tab(label_on(page, name, "{year}"))
  tab.click("Allow for older books")
  expect_chart(tab, plain_trail(name, year, [], allows_older_books: true))
  tab.click("Stop allowing for older books")
  expect_chart(tab, plain_trail(name, year, []))
}

test "a beetle's page has every ribbon of a label from its address, even in another family" {
  tab = open_tab(label_on("obscura", "Noctivella obscura", "1941"))
  expect tab.count(css(".pin")) == 2
  expect tab.texts(css(".glow-lit .today .epithet")) == ["obscura", "marchettii", "lucerna"]
  tab.click("Put the label away")
  expect tab.texts(css(".today .epithet")) == ["obscura"]
}

test "a clue that leaves two candidates changes no highlight" {
  tab = open_tab(jewel_label)
  highlighted = tab.texts(css("mark"))
  tab.type("Color", "Green")
  expect tab.count(css(".ruled-out")) == 2 and tab.texts(css("mark")) == highlighted
}

test "a clue that doesn't fit a sole candidate unsettles it, and can be taken back" {
  tab = open_tab("/?page=trace&name=Aurelissa+picta&date=1925")
  expect tab.texts(css(".answer h3")) == ["Chrysalba picta"] and tab.count(css("mark")) == 0
  tab.type("Color", "Red")
  expect tab.texts(css("h1")) == ["The specimen doesn’t fit its label"]
  tab.type("Color", "Not known")
  expect tab.texts(css("h1")) == ["Today it is Chrysalba picta"]
}

test "a clue from a shared link can be taken back, even if the candidates are alike in it" {
  tab = open_tab("{jewel_label}&seen=horned")
  expect tab.texts(css("h1")) == ["The specimen doesn’t fit its label"]
  tab.type("Head", "Not known")
  expect tab.texts(css("h1")) == ["Today it could be any of 4 species"]
}

test "the name that a label abbreviates is among those that are offered" {
  (typed, meant) = each(
    ("Serravia+s.", "Serravia speciosa"),
    ("Noctivella+marchetti", "Noctivella marchettii"),
    ("Aurelissa", "Aurelissa picta"),
  )
  tab = open_tab("/?page=trace&name={typed}")
  expect tab.texts(css(".guesses a")).has(meant)
}

test "a suggested name keeps the label's author" {
  set_time_limit(2m)
  tab = open_tab("/?page=trace&name=N.+obscura+Marchetti&date=1960")
  tab.click(css(".guesses a", text: "Noctivella obscura"))
  expect tab.texts(css("h1")) == ["Today it could be any of 3 species"]
}

test "however an unsure name is put right, it's traced as if it had been typed in full" {
  set_time_limit(3m)
  tab = open_tab("/?page=trace&name=Noctivella+obscura+Marchetti&date=1960")
  in_full = tab.texts(css("h1, .standfirst, .candidate h3"))
  for unsure in ["N. obscura", "Noctivela obscura", "Noctivella obscura?"] {
    for is_picked_in_the_field in [true, false] {
      tab.click("Trace a label")
      tab.type("Date on the label", "1960")
      tab.type("Name on the label", "{unsure} Marchetti, 1930")
      if is_picked_in_the_field { tab.press("down") }
      tab.press("enter")
      if is_picked_in_the_field {
        tab.click("Trace it")
      } else {
        tab.click(css(".guesses li:first-child a"))
      }

      expect tab.texts(css("h1, .standfirst, .candidate h3")) == in_full
    }
  }
}

test "a striped picta that was named from Thorne's book in 1925 is offered its true species" {
  tab = open_tab("/?page=trace&name=Aurelissa+picta&date=1925&seen=great-wood.striped")
  expect tab.has_text(css(".beside-form header"), "Aurelissa montana")
}

test "the page and the field offer a name with each of its authors, just when that's in doubt" {
  set_time_limit(2m)
  both: List<Text> = ["Noctivella obscura Thorne", "Noctivella obscura Marchetti"]
  cases: List<(Text, List<Text>, Text)> = [
    ("Noctivella obscura Marcheti", both, both[0]),
    ("N. obscura March.", both, both[0]),
    ("Noctivela obscura", ["Noctivella obscura"], "Noctivella obscura"),
    ("N. obscura Marchetti", ["Noctivella obscura"], both[1]),
    ("Chrysalba picta Th.", ["Chrysalba picta", "Aurelissa picta"], "Chrysalba picta"),
  ]

  tab = open_tab("/?page=trace")
  for (typed, offered, first_entered) in cases {
    tab.type("Name on the label", typed)
    expect tab.texts(css("[role=option]")) == offered
    tab.press("enter")
    expect tab.texts(css(".guesses a")) == offered
    tab.click(css(".guesses li:first-child a"))
    expect tab.value("Name on the label") == first_entered
  }
}

const other_looks = "This species has other looks too."

fn picture(tab: BrowserTab) -> Text {
  tab.attribute(css(".answer .portrait"), "aria-label") else panic("a picture has no description")
}

test "a settled label is pictured in a form that its name covered, and told of any other looks" {
  set_time_limit(2m)
  tab = open_tab("/?page=trace&name=Aurelissa+spinilabris&date=1940")
  expect tab.texts(css(".answer h3")) == ["Aurelissa devia"]
  expect picture(tab).starts_with("Color: Copper. Markings: Eye-spotted.")
  expect picture(tab).contains("Antennae: Threadlike") and tab.is_visible(other_looks)
  expect tab.count(css(".answer .shell-copper")) == 1

  tab.visit("/?page=trace&name=Chrysalba+picta&date=1950")
  expect picture(tab).starts_with("Color: Green. Markings: Spotted.")
  expect not tab.is_visible(other_looks)
}

test "the catalog still pictures a variable species in the form that it was named for" {
  tab = open_tab("/?only=aurelissa")
  card = ".specimen:has(a[href^='/?page=devia&'])"
  expect tab.count(css("{card} .shell-violet")) == 1
  expect tab.attribute(css("{card} .beetle > :first-child .markings"), "d")
    == build_of(:oval).markings(:spots)
  tab.visit("/?page=devia&name=Aurelissa+spinilabris&date=1940")
  expect tab.texts(css(".profile .state"))[..2] == ["Violet", "Spotted"]
}

test "the field's list has the first eight names that fit, and the page has them all" {
  set_time_limit(2m)
  tab = open_tab("/?page=trace")
  tab.type("Name on the label", "Ocellina")
  listed = tab.texts(css("[role=option]"))
  expect listed.size == 8 and listed[0] == "Ocellina acuta" and listed[7] == "Ocellina dilaticeps"
  tab.press("enter")
  offered = tab.texts(css(".guesses a"))
  expect offered.size == 25 and offered == offered.sorted() and offered[..8] == listed
}

test "a name that's typed on the front page, and not entered, doesn't follow to the tracer" {
  set_time_limit(2m)
  tab = open_tab("/")
  tab.type("Name on the label", "Taurella rex")
  tab.click("Trace a label")
  expect tab.value("Name on the label") == "" and tab.value("Date on the label") == ""
  expect tab.texts(css("h1")) == ["What does the label say?"]
}

test "one trait can lift a caution, change the picture and narrow the tracer's line" {
  set_time_limit(2m)
  tab = open_tab("/?page=trace&name=Taurella+rex&date=2022&year=1948")
  filed = "In 1948, it would have been filed under Aurelissa vidua"
  expect tab.texts(css("h1")) == ["Today it is Taurella rex"]
  expect tab.has_text(css(".caution"), "Taurella regulus")
  expect picture(tab).contains("Shape: Stout") and picture(tab).contains("Head: Horned")
  expect tab.is_visible(other_looks) and tab.texts(css(".filing")) == ["{filed} or Cornavia rex."]
  tab.type("Head", "Bare")
  expect tab.count(css(".caution")) == 0
  expect picture(tab).contains("Shape: Oval") and picture(tab).contains("Head: Bare")
  expect tab.texts(css(".filing")) == ["{filed}."]
}
