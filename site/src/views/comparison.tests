import test_tabs { BrowserTab, css, open_tab }
import ./label_helpers { jewel_label, lit_ribbons, trace_on }

with test_tabs

fn standings(tab: BrowserTab) -> List<Text> { tab.texts(css(".candidate .kicker")) }

test "the candidates appear side by side, with their differences called out" {
  tab = open_tab(jewel_label)
  expect tab.texts(css(".candidate h3"))
    == ["Chrysalba picta", "Aurelissa montana", "Aurelissa insularis", "Aurelissa fumosa"]
  expect tab.texts(css(".candidate:first-child dd"))
    == ["Great Wood or Amber Coast", "Green", "Spotted", "Threadlike"]
  expect tab.texts(css(".candidate:last-child .state")) == ["Blue", "Banded", "Combed"]
  expect tab.texts(css(".candidate:last-child text.inhabited")) == ["Amber Coast", "Cinder Isles"]
  expect tab.texts(css("mark"))
    == ["Ash Mountains", "Striped", "Gull Islands", "Cinder Isles", "Banded", "Combed"]
  expect tab.texts(css(".alike")) == ["They’re alike in shape, head and length."]
}

test "a label stays ambiguous until locality and traits settle it" {
  tab = open_tab(jewel_label)
  tab.type("Caught in", "Great Wood")
  expect tab.texts(css("h1, .progress"))
    == ["Today it could be either of two species", "Still ambiguous: 2 of the 4 fit."]
  expect standings(tab) == ["Possible", "Possible", "Ruled out by region", "Ruled out by region"]
  tab.type("Markings", "Striped")
  tab.type("Year", "1950")
  tab.reload()
  expect tab.texts(css("h1")) == ["Today it is Aurelissa montana"]
  expect standings(tab)[..2] == ["Ruled out by markings", "This is it"]
  expect lit_ribbons(tab) == ["picta", "montana", "insularis", "montana"]
  tab.type("Markings", "Not known")
  expect tab.texts(css("h1")) == ["Today it could be either of two species"]
}

test "clues that disagree settle nothing, and the next label starts without them" {
  tab = open_tab(jewel_label)
  tab.type("Caught in", "Gull Islands")
  tab.type("Color", "Green")
  expect tab.texts(css("h1")) == ["The specimen doesn’t fit its label"]
  expect standings(tab)
    == ["Differs in region", "Differs in region", "Differs in color", "Differs in region and color"]
  trace_on(tab, "Aurelissa montana", "1930")
  expect standings(tab) == ["Possible", "Possible", "Possible"] and tab.value("Color") == ""
}

test "twins from the region that they share can't be settled" {
  tab = open_tab("/?page=trace&name=Nasuvia+gemina&date=1964")
  tab.type("Caught in", "Ash Mountains")
  expect tab.has_text(css(".progress"), "nothing else on the specimen can tell these 2 apart")
  tab.type("Caught in", "Ochre Plains")
  expect tab.texts(css("h1")) == ["Today it is Cryptavia occulta"]
}

test "a trait that varies in every candidate is spelled out, and isn't called a difference" {
  tab = open_tab("/?page=trace&name=Limnaria+aurora&date=1936")
  expect tab.has_text(css(".alike"), "color (each can be red or gold)")
  expect tab.texts(css(".candidate .state")) == ["Combed", "Clubbed"]
}

test "a clue that leaves two candidates changes no highlight" {
  tab = open_tab(jewel_label)
  highlighted = tab.texts(css("mark"))
  tab.type("Color", "Green")
  expect tab.count(css(".ruled-out")) == 2 and tab.texts(css("mark")) == highlighted
}

test "a clue that doesn't fit a sole candidate unsettles it, and can be taken back" {
  tab = open_tab("/?page=trace&name=Aurelissa+picta&date=1925")
  expect tab.texts(css(".answer h3")) == ["Chrysalba picta"] and tab.count(css("mark")) == 0
  tab.type("Color", "Red")
  expect tab.texts(css("h1")) == ["The specimen doesn’t fit its label"]
  tab.type("Color", "Not known")
  expect tab.texts(css("h1")) == ["Today it is Chrysalba picta"]
}

test "a clue from a shared link can be taken back, even if the candidates are alike in it" {
  tab = open_tab("{jewel_label}&seen=horned")
  expect tab.texts(css("h1")) == ["The specimen doesn’t fit its label"]
  tab.type("Head", "Not known")
  expect tab.texts(css("h1")) == ["Today it could be any of 4 species"]
}
