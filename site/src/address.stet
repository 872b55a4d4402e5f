// All that the page shows is decided by its address, so a view can be bookmarked or shared. Only
// the query is used, so that any host of plain files can serve it.
import url
import ./fauna/fauna { fauna, population_named }
import ./fauna/literature { first_year, present_year }
import ./rules/features { Feature, read_slugs, write_slugs }
import ./rules/label { Label }

pub type Year = Int where first_year <= it <= present_year

pub type Screen = catalog | tracer | index | species(population: Int)

pub data Address {
  screen: Screen = :catalog,
  year: Year = present_year,
  filters: List<Feature> = [],
  written: Label? = none,
}

// A year outside the catalog's span becomes the nearest one inside it.
pub fn Address.in_year(self, year: Int) -> Address {
  claim if first_year <= year <= present_year { result.year == year }
  claim identical(Address { ..result, year: @year }, self)

  Address { ..self, year: year.clamp(first_year, present_year) }
}

// Whatever can't be read is left at its default.
pub fn Address.parse(query: Str) -> Address {
  year = url.find_param(query, "year")?.to_int() else present_year
  Address {
    screen: parse_screen(query),
    filters: parse_features(query, "only"),
    written: parse_label(query),
  }.in_year(year)
}

fn parse_screen(query: Str) -> Screen {
  match url.find_param(query, "page") else "" {
    "trace" => :tracer
    "index" => :index
    epithet => :species(population_named(epithet) else return :catalog)
  }
}

fn parse_label(query: Str) -> Label? {
  var written = Label {
    name: try url.find_param(query, "name"),
    date: url.find_param(query, "date") else "",
  }

  for clue in parse_features(query, "seen") { written = written.observing(clue.facet(), clue) }

  written
}

fn parse_features(query: Str, name: Str) -> List<Feature> {
  read_slugs(url.find_param(query, name) else return [])
}

pub fn Address.query(self) -> Text {
  var query = ""
  match @screen {
    :catalog => {}
    :tracer => url.add_param(edit query, "page", "trace")
    :index => url.add_param(edit query, "page", "index")
    :species(population) => url.add_param(edit query, "page", fauna.populations[population].epithet)
  }

  if @written is some(written) {
    url.add_param(edit query, "name", written.name)
    if written.date != "" { url.add_param(edit query, "date", written.date) }
    add_features(edit query, "seen", written.evidence)
  }

  if @year != present_year { url.add_param(edit query, "year", "{@year}") }
  add_features(edit query, "only", @filters)
  query
}

fn add_features(edit query: Text, name: Str, features: [Feature]) {
  if features.is_empty() { return }
  url.add_param(edit query, name, write_slugs(features))
}

pub fn Address.href(self) -> Href {
  query = @query()
  if query.is_empty() { return "/" }
  Href.on_this_site("/?{query}") else panic("an encoded query is always a valid address")
}
