import json
import random { Rng }
import test_tabs { BrowserTab, css, open_tab }
import ../rules/drawer { Drawer }
import ../rules/label { Label }
import ./drawer_helpers { back_to_rows, four, heading, open_drawer, rows, slips_on }

with test_tabs

const three = """
  T1 | Aurelissa fumosa | 2000
  T2 | Aurelissa picta | 1925 | Ash Mountains
  T3 | Aurelissa picta | 1912
  """

const saved: List<Text> = ["Changes are saved to this row."]
const unsaved: List<Text> = ["Your correction isn’t saved yet."]

fn saving(tab: BrowserTab) -> List<Text> { tab.texts(css(".row-bar small")) }

test "going back to the drawer enters a typed name, unless it's blank" {
  set_time_limit(2m)
  tab = open_drawer(three)
  for name in ["Chrysalba picta", ""] {
    tab.click("Open T1")
    expect saving(tab) == saved
    tab.type("Name on the label", name)
    expect saving(tab) == unsaved
    expect back_to_rows(tab)[0]
      == "T1 | Aurelissa fumosa 2000 Traced as Chrysalba picta · 2000 |  | Chrysalba picta |  | Ready"
  }

  tab.click("Print slips")
  expect slips_on(tab) == ["T1 | Chrysalba picta | (Thorne, 1901) | Labeled Aurelissa fumosa"]
}

test "going on to the next row enters a typed date, for the row that it was typed for" {
  set_time_limit(2m)
  tab = open_drawer(three)
  tab.click("Open T2")
  tab.type("Date on the label", "1908")
  tab.click("Next to settle")
  expect tab.texts(css(".row-bar b")) == ["T3: Ambiguous"]
  expect tab.value("Date on the label") == "1912" and saving(tab) == saved
  tab.reload()
  expect back_to_rows(tab)[1]
    == "T2 | Aurelissa picta 1925 · Ash Mountains Traced as Aurelissa picta · 1908 | Ash Mountains | Aurelissa montana |  | Ready"
}

test "a correction that wasn't entered doesn't follow to the next row, even one with the same label" {
  set_time_limit(2m)
  tab = open_drawer("A | Aurelissa picta | 1908\nB | Aurelissa picta | 1908")
  tab.click("Open A")
  tab.type("Date on the label", "1925")
  tab.click("Next to settle")
  expect heading(tab)[0] == "Specimen B" and tab.value("Date on the label") == "1908"
}

test "a suggestion on the page enters a typed date too, as one in the field's list does" {
  set_time_limit(2m)
  tab = open_drawer("D5 | Aurelisa picta | 1908")
  tab.click("Open D5")
  tab.type("Date on the label", "1925")
  tab.click(css(".guesses button", text: "Aurelissa picta"))
  expect tab.value("Date on the label") == "1925" and saving(tab) == saved
  expect tab.texts(css(".row-bar b")) == ["D5: Caution"]
}

test "a correction is entered even if there's no other row to settle, and turns older books off" {
  set_time_limit(2m)
  tab = open_drawer("D6 | Aurelissa picta | 1925 | Ash Mountains")
  tab.click("Open D6")
  tab.click("Allow for older books")
  tab.type("Date on the label", "1925 ")
  tab.click("Next to settle")
  expect tab.texts(css(".row-bar b")) == ["D6: Ready"] and saving(tab) == saved
  tab.type("Date on the label", "1926")
  tab.click("Next to settle")
  expect tab.texts(css(".row-bar b")) == ["D6: Doesn’t fit"] and saving(tab) == saved
}

test "corrections that are typed in several tabs at once each go to their own row, or to none" {
  set_time_limit(2m)
  list = open_drawer(three)
  [first, second, third] = ["T1", "t2", "T3"].map(
    number => open_tab("/?page=trace&row={number}")
  ) else {
    panic("three were opened")
  }

  first.type("Date on the label", "2001")
  second.type("Date on the label", "1908")
  third.type("Date on the label", "1913")
  list.click("Remove T1")
  second.click("Next to settle")
  expect third.value("Date on the label") == "1913" and saving(third) == unsaved
  for tab in [third, second, first] { tab.click("Back to the drawer") }
  expect rows(list).map(row => row.contains("Traced as Aurelissa picta · 1908")) == [true, false]
  expect rows(list).map(row => row.contains("Traced as Aurelissa picta · 1913")) == [false, true]
}

test "the browser's Back drops a typed correction, and Forward doesn't bring it back" {
  set_time_limit(2m)
  tab = open_drawer(four)
  before = rows(tab)
  tab.click("Open C3")
  tab.type("Date on the label", "1925")
  tab.back()
  expect rows(tab) == before and before[0].contains("Ambiguous")
  tab.forward()
  expect tab.value("Date on the label") == "1908"
  expect saving(tab) == saved
}

// The rest works through a drawer at random, beside a plain model of what's typed and what's saved.

// The first two have the same label, so only the number tells which a correction was typed for.
const lines = """
  0 | Aurelisa picta | 1908 | Great Wood
  1 | Aurelisa picta | 1908 | Great Wood
  2 | Aurelissa picta | 1925
  """

const names: List<Text> = [
  "Aurelisa picta", "Aurelissa picta", " Chrysalba picta ", "C. picta", " ",
]

const dates: List<Text> = ["1908", "1925", " 1950 ", ""]

type Step = type_name | type_date | move_year | correct | pick_suggestion | press_in_bar | wander

// `name` and `date` are what's in the fields.
type Model { labels: List<Label>, open: Int = 0, name: Text = "", date: Text = "" }

fn Model.is_saved(self) -> Bool {
  (@labels[@open].name, @labels[@open].date) == (@name.trim(), @date.trim())
}

fn Model.enter(edit self) {
  if @name.is_blank() or @is_saved() { return }
  @labels[@open] = Label {
    name: @name.trim(),
    date: @date.trim(),
    evidence: @labels[@open].evidence,
  }
}

fn Model.show(edit self, row: Int) {
  (@open, @name, @date) = (row, @labels[row].name, @labels[row].date)
}

fn saved_labels(tab: BrowserTab) -> List<Label> {
  text = tab.stored(:unsent, "drawer") else panic("nothing was saved")
  drawer = json.try_decode<Drawer>(text) else panic("the drawer can't be read")
  drawer.rows.map(row => row.label)
}

fn open_row(tab: BrowserTab) -> Int? {
  (try tab.address().cut_text("row=").1).first_bytes(1).to_int()
}

fn take_step(tab: BrowserTab, edit model: Model, edit rng: Rng, step: Step) {
  match step {
    :type_name => {
      model.name = names[rng.below(names.size)]
      tab.type("Name on the label", model.name)
      tab.focus("Date on the label")
    }
    :type_date => {
      model.date = dates[rng.below(dates.size)]
      tab.type("Date on the label", model.date)
    }
    :move_year => tab.type("Year", "{1901 + rng.below(100)}")
    :correct => if not model.name.is_blank() {
      tab.click("Correct it")
      model.enter()
    }
    :pick_suggestion => if tab.texts(css(".guesses button")).first() is some(offered) {
      tab.click(css(".guesses button", text: offered))
      model.name = offered
      model.enter()
    }
    // Any control that's added to the bar is pressed too.
    :press_in_bar => {
      controls = tab.texts(css(".row-bar a, .row-bar button"))
      tab.click(controls[rng.below(controls.size)])
      model.enter()
    }
    // Leaving in this way drops what's typed.
    :wander => tab.click("Drawer")
  }

  if open_row(tab) is some(row) {
    if row != model.open { model.show(row) }
  } else {
    model.show(rng.below(model.labels.size))
    tab.click("Open {model.open}")
  }
}

test "what's typed is saved to its own row and no other, and until then the bar says so" {
  set_time_limit(3m)
  var rng = random.new(each(1, 2, 3))
  tab = open_drawer(lines)
  var model = Model { labels: saved_labels(tab) }
  model.show(0)
  tab.click("Open 0")
  for _ in 0..20 {
    typing: Step = if rng.chance(0.5) { :type_name } else { :type_date }
    for step in [typing, Step.all[rng.below(Step.all.size)]] {
      take_step(tab, edit model, edit rng, step)
      expect (step, saved_labels(tab)) == (step, model.labels)
      expect tab.value("Name on the label").trim() == model.name.trim()
      expect tab.value("Date on the label").trim() == model.date.trim()
      expect (step, tab.has_text(css(".row-bar"), "isn’t saved yet"))
        == (step, not model.is_saved())
    }
  }
}
