import ../fauna/fauna { fauna }
import ../rules/samples { sample_history }

expect family_of(sample_history(), [7]) == [0, 1, 2, 3, 4, 5, 6, 7]

test "a year is placed within its own column" {
  chart = Chart(sample_history(), sample_history().ids())
  expect chart.years == [1901, 1910, 1920, 1950, 1990] and chart.column_width == 204.0
  expect chart.x_of(1900, 2027) is none
  expect chart.x_of(1920, 2027) == 408.0
  expect chart.x_of(1935, 2027) == 476.0
  expect chart.x_of(2027, 2027) == 1020.0
}

test "a ribbon runs from its first year to its last" {
  ribbon = Chart(sample_history(), sample_history().ids()).ribbon(1)
  expect ribbon.left == Point(204.0, 180.0) and ribbon.right == Point(544.0, 180.0)
}

test "in every chart of the catalog, no ribbons overlap and every parent is linked" {
  history = fauna.history
  var seen = Set<Int>()
  for id in history.ids() {
    if seen.has(id) { continue }
    family = family_of(history, [id])
    for member in family { seen.add(member) }

    chart = Chart(history, family)
    for column in chart.bands {
      bands = column.values()
      expect every i in 1..bands.size { bands[i - 1].bottom < bands[i].top }
      expect bands.all(band => 0.0 < band.top < band.bottom < chart.height)
    }

    for ribbon in family.map(member => chart.ribbon(member)) {
      expect ribbon.left.x == chart.x_of(history.concepts[ribbon.concept].from, 2027)
      expect (ribbon.right.x == chart.today_x()) == (history.concepts[ribbon.concept].until is none)
    }

    wanted =
      family.flat_map(child => history.concepts[child].parents.map(parent => (parent, child)))
    expect chart.links(history).map(link => (link.parent, link.child)).sorted() == wanted.sorted()
  }
}
