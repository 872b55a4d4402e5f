// The screen, the year, the filters and the label are in the address, so they can be bookmarked or
// shared. Only the query is used, so that any host of plain files can serve it.
import url
import ./fauna/fauna { fauna, form_named }
import ./fauna/literature { first_year, present_year }
import ./rules/features { Feature, read_slugs, write_slugs }
import ./rules/label { Label, describes_one_specimen }

pub type Year = Int where first_year <= it <= present_year

pub type Screen = catalog | tracer | index | drawer | slips | species(form: Int)

pub data Address {
  screen: Screen = :catalog,
  year: Year = present_year,
  filters: List<Feature> = [],
  written: Label? = none,
  // The number of the drawer's row that's open. Its label is kept in the drawer, and never here.
  row: Text? = none,
}

// These are the addresses that the page can be at, and each reads back as it was written.
spec fn Address.is_tidy(self) -> Bool {
  @filters.all_distinct(feature => feature)
    and (if @written is some(written) { describes_one_specimen(written.evidence) } else { true })
    and @screen.exists()
}

spec fn Screen.exists(self) -> Bool {
  :species(form) = self else return true
  0 <= form < fauna.forms.size
    and form_named(fauna.forms[form].epithet) == form
    and fauna.forms[form].epithet is not "trace" | "index" | "drawer" | "slips"
}

// A year outside the catalog's span becomes the nearest one inside it.
pub fn Address.in_year(self, year: Int) -> Address {
  claim if first_year <= year <= present_year { result.year == year }
  claim identical(Address { ..result, year: @year }, self)

  Address { ..self, year: year.clamp(first_year, present_year) }
}

pub fn Address.of_link(link: Str) -> Address {
  claim result.is_tidy()

  Address.parse(link.cut('#').0.cut('?').1 else "")
}

// Whatever can't be read is left at its default.
pub fn Address.parse(query: Str) -> Address {
  claim result.is_tidy()

  Address {
    screen: parse_screen(query),
    filters: parse_features(query, "only"),
    written: parse_label(query),
    row: url.find_param(query, "row"),
  }.in_year(parse_year(query))
}

fn parse_year(query: Str) -> Int { url.find_param(query, "year")?.to_int() else present_year }

fn parse_screen(query: Str) -> Screen { Screen.from_word(url.find_param(query, "page") else "") }

fn Screen.from_word(word: Str) -> Screen {
  claim result.exists()

  match word {
    "trace" => :tracer
    "index" => :index
    "drawer" => :drawer
    "slips" => :slips
    epithet => :species(form_named(epithet) else return :catalog)
  }
}

fn parse_label(query: Str) -> Label? {
  name = try url.find_param(query, "name")
  written = Label(name, url.find_param(query, "date") else "", parse_features(query, "seen"))
  Label { ..written, allows_older_books: url.find_param(query, "books") == "older" }
}

fn parse_features(query: Str, name: Str) -> List<Feature> {
  read_slugs(url.find_param(query, name) else return [])
}

pub fn Address.query(self) -> Text {
  claim url.is_safe_query(result)
  claim if @is_tidy() { Address.parse(result) == self }

  var query = ""
  if @screen.word() is some(word) { url.add_param(edit query, "page", word) }
  if @row is some(number) { url.add_param(edit query, "row", number) }
  if @written is some(written) {
    url.add_param(edit query, "name", written.name)
    if written.date != "" { url.add_param(edit query, "date", written.date) }
    add_features(edit query, "seen", written.evidence)
    if written.allows_older_books { url.add_param(edit query, "books", "older") }
  }

  if @year != present_year { url.add_param(edit query, "year", "{@year}") }
  add_features(edit query, "only", @filters)

  // Each part reads back, since no other part uses its parameters.
  prove if @is_tidy() { parse_features(query, "only") == @filters }
  prove if @is_tidy() and @written is some(written) {
    parse_features(query, "seen") == written.evidence
  }

  prove url.find_param(query, "name") == @written?.name
  prove if @written is some(written) { (url.find_param(query, "date") else "") == written.date }
  prove if @written is some(written) {
    (url.find_param(query, "books") == "older") == written.allows_older_books
  }

  // So the whole label reads back.
  prove if @is_tidy() { parse_label(query) == @written }
  prove url.find_param(query, "row") == @row
  prove url.find_param(query, "page") == @screen.word()
  prove if @year == present_year {
    url.find_param(query, "year") is none
  } else {
    url.find_param(query, "year") == "{@year}"
  }

  query
}

fn Screen.word(self) -> Text? {
  claim if @exists() { Screen.from_word(result else "") == self }

  match self {
    :catalog => none
    :tracer => "trace"
    :index => "index"
    :drawer => "drawer"
    :slips => "slips"
    :species(form) => fauna.forms[form].epithet
  }
}

fn add_features(edit query: Text, name: Str, features: [Feature]) {
  if features.is_empty() { return }
  url.add_param(edit query, name, write_slugs(features))
}

pub fn Address.href(self) -> Href {
  claim if @is_tidy() { Address.of_link(result) == self }

  query = @query()
  if query.is_empty() { return "/" }
  link = Href.on_this_site("/?{query}")

  // No text on a label can reach the panic.
  prove link is not none
  link else panic("an encoded query is always a valid address")
}

// Wherever the page is, the slider's link brings it back to the same screen, filters and label.
pub fn Address.link_to_year(self, year: Int) -> Href {
  claim if @is_tidy() { Address { ..Address.of_link(result), year: @year } == self }
  claim if @is_tidy() and first_year <= year <= present_year {
    Address.of_link(result).year == year
  }

  @in_year(year).href()
}
