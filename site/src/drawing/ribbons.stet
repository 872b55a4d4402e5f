// Lays out the ribbon chart. Each year with a revision begins a column, and the columns are equally
// wide, so that even a short-lived name has room for its label.
import ../rules/history { History, relatives_overlap }
import ./paths { Point, curve_to }

// A ribbon has one strand for each of its forms, and each form has one lane of room.
const strand = 38.0
const lane = 68.0
const top_margin = 10.0
const bottom_margin = 24.0
const least_column_width = 150.0
const least_span = 1020.0
const right_margin = 190.0

// `left` and `right` are the middles of its two ends.
pub data Ribbon { key concept: Int, outline: Text, left: Point, right: Point }
pub data Link { parent: Int, child: Int, outline: Text, x: F64 }

pub data Chart {
  years: List<Int>,
  column_width: F64,
  height: F64,
  // For each column, this has the place of each concept that's accepted then.
  bands: List<Map<Int, Band>>,
}

pub data Band { top: F64, bottom: F64 }

fn Band.middle(self) -> F64 { (@top + @bottom) / 2.0 }

fn forms_of(history: History, concepts: [Int]) -> List<Int> {
  require every id in concepts { 0 <= id < history.concepts.size }
  claim every id in concepts {
    every held in history.concepts[id].forms { result.has(held) }
  }

  var forms = concepts.flat_map(id => history.concepts[id].forms).sorted()
  forms.dedup()
  forms
}

// Returns all the concepts that revisions connect to these, in either direction.
pub fn family_of(history: History, members: [Int]) -> List<Int> {
  require every id in members { 0 <= id < history.concepts.size }
  claim every id in members { result.has(id) }
  claim every id, concept in history.concepts {
    every parent in concept.parents { result.has(parent) == result.has(id) }
  }

  forms = forms_of(history, members)
  family = history.ids().filter(id => history.concepts[id].forms.any(held => forms.has(held)))

  // A member shares beetles with itself, with its parents and with its children.
  prove every member in members {
    every id in 0..history.concepts.size {
      if history.overlap(member, id) { family.has(id) }
    }
  }

  proof relatives_overlap(history)
  if family == members { family } else { family_of(history, family) }
}

// A chart that has a label's pin has every ribbon that it leads to, so no lit one is left off.
pub proof fn chart_has_the_whole_path(history: History, members: [Int], start: Int, end: Int) {
  require every id in members { 0 <= id < history.concepts.size }
  require history.leads_to(start, end)
  claim if family_of(history, members) returns family { family.has(start) == family.has(end) }
  decreases end

  if history.concepts[end].parents.first_where(parent => history.leads_to(start, parent))
      is some(parent) {
    chart_has_the_whole_path(history, members, start, parent)
  }
}

pub fn Chart.new(history: History, family: [Int]) -> Chart {
  var years = family.map(id => history.concepts[id].from).sorted()
  years.dedup()
  Chart {
    years,
    column_width: max(least_column_width, least_span / F64(years.size)),
    height: top_margin + lane * F64(forms_of(history, family).size) + bottom_margin,
    bands: years.map(year => stack(history, family, year)),
  }
}

// A species that's still to be described keeps its lanes, so that the others needn't swerve for it.
fn stack(history: History, family: [Int], year: Int) -> Map<Int, Band> {
  present = family.filter(id => {
    concept = history.concepts[id]
    concept.is_accepted_in(year) or (concept.parents.is_empty() and year < concept.from)
  })

  var bands = Map<Int, Band>(), y = top_margin
  for id in present.sorted_by(id => history.concepts[id].forms.sorted()) {
    size = F64(history.concepts[id].forms.size)
    top = y + size * (lane - strand) / 2.0
    if history.concepts[id].is_accepted_in(year) {
      bands[id] = Band { top, bottom: top + size * strand }
    }

    y += size * lane
  }

  bands
}

pub fn Chart.left_of(self, column: Int) -> F64 { F64(column) * @column_width }

pub fn Chart.today_x(self) -> F64 { @left_of(@years.size) }

pub fn Chart.width(self) -> F64 { @today_x() + right_margin }

// Ribbons run level as far as this, and then bend toward the next column.
fn Chart.right_of(self, column: Int) -> F64 {
  if column == @years.size - 1 { @today_x() } else { @left_of(column + 1) - @column_width / 3.0 }
}

// A year before the first description isn't on the chart.
pub fn Chart.x_of(self, year: Int, present: Int) -> F64? {
  column = try @years.find_last_where(start => start <= year)
  share = F64(year - @years[column]) / F64((@years.get(column + 1) else present) - @years[column])
  @left_of(column) + share * (@right_of(column) - @left_of(column))
}

pub fn Chart.ribbon(self, concept: Int) -> Ribbon {
  var stations = List<(F64, Band)>()
  for column, bands in @bands {
    band = bands.get(concept) else continue
    stations += [(@left_of(column), band), (@right_of(column), band)]
  }

  middles = stations.map(((x, band)) => Point(x, band.middle()))
  Ribbon { concept, outline: outline(stations), left: middles[0], right: middles[middles.size - 1] }
}

// There's a link from each parent to each of its children, as wide as the forms they share.
pub fn Chart.links(self, history: History) -> List<Link> {
  var links = List<Link>()
  for column in 1..@years.size {
    (before, after) = (@bands[column - 1], @bands[column])
    for child, whole in after {
      if before.has(child) { continue }
      for parent in history.concepts[child].parents {
        x = @right_of(column - 1)
        start = part_facing(history, parent, before[parent], child, after)
        end = part_facing(history, child, whole, parent, before)
        links.push(Link {
          parent,
          child,
          x,
          outline: outline([(x, start), (@left_of(column), end)]),
        })
      }
    }
  }

  links
}

// Returns the part of a concept's band that joins a partner. The parts are in the partners' order.
fn part_facing(
  history: History,
  concept: Int,
  band: Band,
  partner: Int,
  opposite: Map<Int, Band>,
) -> Band {
  var top = band.top
  for other, _ in opposite {
    if other == partner { break }
    top += shared_width(history, concept, other)
  }

  Band { top, bottom: top + shared_width(history, concept, partner) }
}

fn shared_width(history: History, one: Int, other: Int) -> F64 {
  held = history.concepts[one].forms
  strand * F64(history.concepts[other].forms.count(form => held.has(form)))
}

fn outline(stations: [(F64, Band)]) -> Text {
  upper = stations.map(((x, band)) => Point(x, band.top))
  lower = stations.reversed().map(((x, band)) => Point(x, band.bottom))
  "M{smooth(upper)}L{smooth(lower)}Z"
}

fn smooth(points: [Point]) -> Text {
  var path = points[0].pair()
  for i in 1..points.size {
    x = (points[i - 1].x + points[i].x) / 2.0
    path += curve_to(Point(x, points[i - 1].y), Point(x, points[i].y), points[i])
  }

  path
}
