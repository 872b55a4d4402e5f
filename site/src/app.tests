import test_tabs { BrowserTab, css, open_tab, wait }
import ./drawing/anatomy { build_of }
import ./drawing/atlas { outline_of }
import ./fauna/fauna { fauna, holder_in }
import ./rules/features { Feature, all_features, features_of }
import ./views/label_helpers { jewel_label, lit_ribbons, trace_on }

with test_tabs

fn is_listed(tab: BrowserTab, binomial: Text) -> Bool {
  tab.texts(css(".specimen i")).has(binomial)
}

test "the catalog opens on today's species, each with its picture" {
  tab = open_tab("/")
  expect tab.count(css(".specimen .beetle")) == 288
  expect is_listed(tab, "Chrysalba picta") and not is_listed(tab, "Aurelissa vidua")
}

test "the slider shows the names of its year" {
  set_time_limit(2m)
  tab = open_tab("/")
  tab.type("Year", "1933")
  expect is_listed(tab, "Aurelissa picta") and is_listed(tab, "Aurelissa vidua")
  expect not is_listed(tab, "Chrysalba picta")
  tab.type("Year", "1934")
  expect is_listed(tab, "Chrysalba picta") and not is_listed(tab, "Aurelissa picta")
  tab.reload()
  expect tab.value("Year") == "1934"
}

test "the arrows step from one monograph to the next" {
  tab = open_tab("/?year=1947")
  tab.click("Next monograph")
  expect tab.texts(css(".latest-work span"))
    == ["Grimsdale, 1948: Too Many Beetles", "195 species in all (−64)"]
  expect tab.count(css(".specimen")) == 195
  tab.click("Previous monograph")
  expect tab.value("Year") == "1939" and tab.count(css(".specimen")) == 259
}

test "playing starts over from 1901, and stops when the slider is moved" {
  tab = open_tab("/?only=nyberg")
  tab.click("Play the century")
  expect tab.value("Year") == "1901"
  wait(2.5s)
  expect tab.value("Year") == "1911"
  tab.type("Year", "2015")
  wait(5s)
  expect tab.value("Year") == "2015"
  tab.click("Play the century")
  wait(5s)
  expect tab.value("Year") == "2027" and tab.is_visible("Play the century")
}

// This counts from the forms, and not from the features that each concept lists.
fn count_by_form(year: Int, feature: Feature) -> Int {
  var species = Set<Int>()
  for index, form in fauna.forms {
    holder = holder_in(index, year) else continue
    name = fauna.history.concepts[holder].name
    has_feature = match feature {
      :genus(genus) => name.genus == genus
      :author(author) => name.author == author
      :region(region) => form.regions.has(region)
      else => features_of(form.traits).has(feature)
    }

    if has_feature { species.add(holder) }
  }

  species.size
}

test "every facet's count matches the species accepted in the year" {
  set_time_limit(2m)
  tab = open_tab("/")
  for year in [1901, 1947, 1948, 2027] {
    tab.type("Year", "{year}")
    expect tab.texts(css(".count")) == all_features.map(feature => "{count_by_form(year, feature)}")
  }
}

test "a count says how many species choosing it will show" {
  tab = open_tab("/?year=1950&only=great-wood")
  promised = tab.texts(css("#count-green"))
  tab.click("Green")
  expect promised == ["{tab.count(css(".specimen"))}"]

  // In 1950 the blue insularis includes the green beetles that used to be montana.
  expect is_listed(tab, "Aurelissa insularis") and not is_listed(tab, "Aurelissa montana")
}

test "moving the slider keeps the filters, even through years when nothing fits them" {
  set_time_limit(2m)
  tab = open_tab("/")
  for filter in ["Ocellina", "Marchetti", "Eye-spotted", "Blue", "Amber Coast"] {
    tab.click(filter)
  }

  expect tab.texts(css(".specimen i")) == ["Ocellina pavonina"]
  tab.type("Year", "1960")
  expect tab.texts(css(".totals")) == ["0 species in 0 genera, as accepted in 1960"]
  expect tab.is_checked("Ocellina") and tab.has_text(css(".notice"), "Try another year")
  tab.type("Year", "1940")
  expect tab.texts(css(".totals")) == ["1 species in 1 genus, as accepted in 1940"]
  tab.click("Remove Blue")
  expect not tab.is_checked("Blue") and tab.is_checked("Marchetti")
  tab.click("Clear filters")
  expect tab.count(css(".specimen")) == 259
}

test "a species' page has its traits and its range, and keeps the filters for the way back" {
  tab = open_tab("/?year=1930&only=striped")
  tab.click("Aurelissa montana")
  expect tab.texts(css("h1, .citation")) == ["Aurelissa montana", "Voss, 1922"]
  expect tab.texts(css(".portrait .state"))
    == ["Green", "Striped", "Oval", "Threadlike", "Bare", "10 to 20 mm"]
  expect tab.count(css(".portrait .shell-green")) == 1
  expect tab.texts(css("text.inhabited")) == ["Great Wood", "Ash Mountains"]
  tab.click("Beetle Names Through Time")
  expect tab.is_checked("Striped") and tab.value("Year") == "1930"
}

test "the slider changes a beetle's name and its known range" {
  tab = open_tab("/?page=fumosa")
  expect tab.texts(css("text.inhabited")) == ["Amber Coast", "Cinder Isles"]
  tab.type("Year", "1950")
  expect tab.texts(css("h1")) == ["Aurelissa insularis"]
  expect tab.texts(css(".biography .current")) == ["1948 Merged under Aurelissa insularis"]
  expect tab.count(css(".land.inhabited")) == 5 and tab.count(css(".forms .beetle")) == 2
  tab.type("Year", "1910")
  expect tab.has_text(css(".profile .kicker"), "Unknown in 1910")
    and tab.count(css(".land.inhabited")) == 0
}

test "the ribbon chart lights the names that a beetle has carried, and annotates each revision" {
  tab = open_tab("/?page=vidua")
  expect tab.texts(css(".annotations b")) == ["1901", "1917", "1961", "1983", "2021"]
  expect tab.texts(css(".deed")) == ["Described", "Described", "Moved", "Merged", "Split"]
  expect tab.texts(css(".annotations p"))[2] == "Okafor moves rex to Taurella."
  expect tab.texts(css(".glow-lit > g > .epithet")) == ["vidua", "rex", "rex"]
  expect tab.count(css(".joint")) == 5 and tab.count(css(".joint.glow-lit")) == 2
  expect tab.texts(css(".today .epithet")) == ["rex", "regulus"]
}

test "a ribbon leads to its name, in a year when that was accepted" {
  tab = open_tab("/?page=vidua")
  tab.click("Cornavia rex, 1901 to 1961")
  expect tab.texts(css("h1")) == ["Cornavia rex"] and tab.value("Year") == "1901"
}

test "a real browser draws the ribbons" {
  tab = open_tab("/?page=obscura")
  expect tab.bounding_box(css(".band")).width > 500.0
  expect tab.is_visible("Nobody has seen a reason to change that.")
}

test "a label's date decides which ribbons light up" {
  set_time_limit(2m)
  tab = open_tab("/?page=trace")
  expect tab.is_disabled("Trace it")
  trace_on(tab, "aurelissa picta Thorne", "14.vii.1908")
  expect tab.texts(css("h1")) == ["Today it could be any of 4 species"]
  expect lit_ribbons(tab).join(" ")
    == "picta picta montana picta insularis montana insularis fumosa"
  expect tab.texts(css(".glow-unlit > g > .epithet")) == ["insularis"]
  expect tab.texts(css(".standfirst")) == [
    "In 1908, Aurelissa picta meant what Thorne had meant by it in 1901. "
      + "That held until Voss’s revision of 1922.",
  ]
  expect tab.count(css(".pin")) == 1 and tab.count(css(".joint.glow-unlit")) == 1
  tab.type("Year", "1950")
  expect tab.texts(css(".filing"))
    == ["In 1950, it would have been filed under Aurelissa insularis or Chrysalba picta."]
  trace_on(tab, "Aurelissa picta", "1925")
  expect tab.texts(css("h1")) == ["Today it is Chrysalba picta"]
  expect lit_ribbons(tab) == ["picta", "picta"]
  tab.back()
  expect tab.value("Date on the label") == "14.vii.1908"
}

test "a doubtful date rules nothing out, and the page says why" {
  set_time_limit(2m)
  doubts = [
    ("", "has no date"),
    ("'25", "one full year"),
    ("2925", "one full year"),
    ("1960", "wasn’t in use in 1960"),
    ("1922", "had 2 meanings"),
  ]
  tab = open_tab("/?page=trace")
  for (date, reason) in doubts {
    trace_on(tab, "Aurelissa picta", date)
    expect tab.texts(css("h1")) == ["Today it could be any of 4 species"]
    expect tab.has_text(css(".standfirst"), reason)
  }
}

test "a label with an approximate date stays ambiguous until its locality settles it" {
  set_time_limit(2m)
  tab = open_tab("/?page=trace")
  trace_on(tab, "Aurelissa picta", "before 1925")
  expect tab.texts(css("h1")) == ["Today it could be any of 4 species"]
  tab.type("Caught in", "Ash Mountains")
  expect tab.texts(css("h1")) == ["Today it is Aurelissa montana"]
}

test "the page says that an approximate date gave no clear year, even with a sole candidate" {
  set_time_limit(2m)
  tab = open_tab("/?page=trace")
  trace_on(tab, "Aurelissa devia", "c. 1923")
  expect tab.texts(css("h1")) == ["Today it is Aurelissa devia"]
  expect tab.texts(css(".standfirst")) == [
    "The date gave no clear year, so every meaning that Aurelissa devia has had is followed. "
      + "You can type the year alone if you’re sure of it: one full year, up to 2027.",
  ]
}

test "a misspelled name gets suggestions, which keep the date" {
  set_time_limit(2m)
  tab = open_tab("/?page=trace")
  trace_on(tab, "Tyrannosaurus", "1925")
  expect tab.has_text(css(".standfirst"), "Nothing in the catalog")
    and tab.count(css(".ribbon")) == 0
  trace_on(tab, "Aurelisa pictus", "1925")
  tab.click(css(".guesses a", text: "Aurelissa picta"))
  expect tab.texts(css("h1")) == ["Today it is Chrysalba picta"]
}

test "picking a suggested name moves on to the date" {
  tab = open_tab("/?page=trace")
  tab.type("Name on the label", "C. picta")
  tab.press("down")
  tab.press("enter")
  expect tab.value("Name on the label") == "Chrysalba picta" and tab.is_focused("Date on the label")
}

test "a species' page lights its own chart, and sends other labels to the tracer" {
  set_time_limit(2m)
  tab = open_tab("/?page=fumosa")
  trace_on(tab, "Aurelissa picta", "1925")
  expect tab.texts(css("h1")) == ["Aurelissa fumosa"] and lit_ribbons(tab) == ["picta", "picta"]
  tab.click("Put the label away")
  expect lit_ribbons(tab) == ["insularis", "insularis", "fumosa"]
    and tab.value("Name on the label") == ""
  trace_on(tab, "Noctivella obscura", "1941")
  expect tab.texts(css("h1")) == ["Today it could be any of 3 species"]
    and tab.count(css(".pin")) == 2
}

fn standings(tab: BrowserTab) -> List<Text> { tab.texts(css(".candidate .kicker")) }

test "the candidates appear side by side, with their differences called out" {
  tab = open_tab(jewel_label)
  expect tab.texts(css(".candidate h3"))
    == ["Chrysalba picta", "Aurelissa montana", "Aurelissa insularis", "Aurelissa fumosa"]
  expect tab.texts(css(".candidate:first-child dd"))
    == ["Great Wood or Amber Coast", "Green", "Spotted", "Threadlike"]
  expect tab.texts(css(".candidate:last-child .state")) == ["Blue", "Banded", "Combed"]
  expect tab.texts(css(".candidate:last-child text.inhabited")) == ["Amber Coast", "Cinder Isles"]
  expect tab.texts(css("mark"))
    == ["Ash Mountains", "Striped", "Gull Islands", "Cinder Isles", "Banded", "Combed"]
  expect tab.texts(css(".alike")) == ["They’re alike in shape, head and length."]
}

test "a label stays ambiguous until locality and traits settle it" {
  tab = open_tab(jewel_label)
  tab.type("Caught in", "Great Wood")
  expect tab.texts(css("h1, .progress"))
    == ["Today it could be either of two species", "Still ambiguous: 2 of the 4 fit."]
  expect standings(tab) == ["Possible", "Possible", "Ruled out by region", "Ruled out by region"]
  tab.type("Markings", "Striped")
  tab.type("Year", "1950")
  tab.reload()
  expect tab.texts(css("h1")) == ["Today it is Aurelissa montana"]
  expect standings(tab)[..2] == ["Ruled out by markings", "This is it"]
  expect lit_ribbons(tab) == ["picta", "montana", "insularis", "montana"]
  tab.type("Markings", "Not known")
  expect tab.texts(css("h1")) == ["Today it could be either of two species"]
}

test "clues that disagree settle nothing, and the next label starts without them" {
  tab = open_tab(jewel_label)
  tab.type("Caught in", "Gull Islands")
  tab.type("Color", "Green")
  expect tab.texts(css("h1")) == ["The specimen doesn’t fit its label"]
  expect standings(tab)
    == ["Differs in region", "Differs in region", "Differs in color", "Differs in region and color"]
  trace_on(tab, "Aurelissa montana", "1930")
  expect standings(tab) == ["Possible", "Possible", "Possible"] and tab.value("Color") == ""
}

test "twins from the region that they share can't be settled" {
  tab = open_tab("/?page=trace&name=Nasuvia+gemina&date=1964")
  tab.type("Caught in", "Ash Mountains")
  expect tab.has_text(css(".progress"), "nothing else on the specimen can tell these 2 apart")
  tab.type("Caught in", "Ochre Plains")
  expect tab.texts(css("h1")) == ["Today it is Cryptavia occulta"]
}

test "a variable species is drawn in the form that the filters ask for" {
  tab = open_tab("/?year=1950&only=red")
  expect is_listed(tab, "Cornavia rex")
  expect tab.count(css(".specimen .shell-red")) == tab.count(css(".specimen"))
}

test "the front page traces a label, and keeps the filters meanwhile" {
  tab = open_tab("/?only=nyberg")
  trace_on(tab, "Aurelissa vidua", "1925")
  expect tab.texts(css(".candidate h3")) == ["Taurella rex", "Taurella regulus"]
  tab.click("Catalog")
  expect tab.is_checked("Nyberg")
}

test "each sample label is a tangle with several candidates" {
  tab = open_tab("/?page=trace")
  for tangle, total in [4, 3, 2, 2, 3, 2] {
    tab.click(css("li:nth-child({tangle + 1}) > .sample"))
    expect tab.count(css(".candidate")) == total
  }
}

test "the index gives a name's standing in the chosen year, and its candidates today" {
  tab = open_tab("/?page=index")
  tab.type(css("input[type=search]"), "vidua")
  expect tab.texts(css("tbody td")) == [
    "Aurelissa vidua",
    "Pellew, 1917",
    "1917",
    "Synonym of Taurella rex",
    "Taurella rex, Taurella regulus",
  ]
  tab.type("Year", "1982")
  expect tab.texts(css("tbody td"))[3] == "Accepted"
  tab.type("Year", "1916")
  expect tab.texts(css("tbody td"))[3] == "Not yet used"
  tab.click("Aurelissa vidua")
  expect tab.texts(css(".candidate h3")) == ["Taurella rex", "Taurella regulus"]
}

test "a trait that varies in every candidate is spelled out, and isn't called a difference" {
  tab = open_tab("/?page=trace&name=Limnaria+aurora&date=1936")
  expect tab.has_text(css(".alike"), "color (each can be red or gold)")
  expect tab.texts(css(".candidate .state")) == ["Combed", "Clubbed"]
}

test "every screen fits a phone" {
  set_time_limit(2m)
  tab = open_tab("/?only=nyberg")
  tab.resize(360, 740)
  for path in ["/?only=nyberg", "/?page=montana&year=1950", jewel_label, "/?page=index"] {
    tab.visit(path)
    expect not tab.overflows_horizontally(css("html"))
  }
}

test "random use doesn't break any screen" {
  set_time_limit(3m)
  tab = open_tab(each("/?only=nyberg", "/?page=argus", "/?page=index", jewel_label))
  tab.run_random_steps(25)
}

test "a link from far down a page opens the next one at its top" {
  tab = open_tab(jewel_label)
  tab.click(css(".candidate a", text: "Aurelissa fumosa"))
  expect tab.texts(css("h1")) == ["Aurelissa fumosa"]
  expect 100.0 < tab.bounding_box(css("h1")).y < 400.0
}

test "each plate counts its own species, and marks only the latest monograph's changes" {
  tab = open_tab("/?year=1950&only=aurelissa.cornavia")
  totals = [css(".genus-aurelissa .specimen"), css(".genus-cornavia .specimen")].map(
    cards => "{tab.count(cards)} species"
  )
  expect tab.texts(css(".plate h3 small")) == totals
  expect Set.of(tab.texts(css(".origin"))).keys() == ["Merged 1948"]
}

test "the portrait and the map are drawn from the beetle's own traits and range" {
  tab = open_tab("/?page=marchettii")
  build = build_of(:slender)
  expect tab.attribute(css(".portrait .beetle > :first-child .markings"), "d")
    == build.markings(:chevrons)
  expect tab.attribute(css(".portrait .beetle > :first-child .antenna"), "d")
    == build.antenna(:whip)
  expect tab.attribute(css(".land.inhabited"), "d") == outline_of(:cinder)
  expect tab.count(css(".portrait .weapon")) == 0
  tab.visit("/?page=rex")
  expect tab.attribute(css(".portrait .beetle > :first-child .weapon"), "d")
    == build_of(:stout).weapon(:horn)
}

test "the chart's cursor follows the slider" {
  tab = open_tab("/?page=montana&year=1922")

  // 1922 begins the third of six columns, which are 170 wide.
  expect tab.attribute(css(".cursor"), "transform") == "translate(340 0)"
  tab.type("Year", "2027")
  expect tab.attribute(css(".cursor"), "transform") == "translate(1020 0)"
}

test "ribbons that the specimen rules out are pale, and those out of reach are gray" {
  tab = open_tab(jewel_label)
  tab.type("Color", "Green")
  expect tab.texts(css(".glow-faded > g > .epithet")) == ["insularis", "fumosa"]
  expect tab.attribute(css(".ribbon.glow-unlit"), "aria-label")
    == "Aurelissa insularis, 1911 to 1948"
}

test "no screen has a tooltip on something that a keyboard can't reach" {
  set_time_limit(2m)
  tab = open_tab(each("/?only=nyberg", "/?page=rex&year=1990", "/?page=index", jewel_label))
  expect tab.count(css("[title]:not(a[href], button, input, select), svg title")) == 0
}
