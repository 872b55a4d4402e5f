import ../drawing/ribbons { Chart, Link, Ribbon }
import ../fauna/fauna { concept_of, fauna, name_bearer }
import ../fauna/literature { present_year }
import ../fauna/stories { notes_on, origin_of }
import ../place
import ../rules/names { Name }
import ./beetle { Body }
import ./prose { Prose }

type Glow = unlit | faded | lit

// Any concept that's in neither list is gray. A label's pin is stuck in those that it could mean.
pub data Lighting { lit: List<Int>, faded: List<Int>, pinned: List<Int> = [] }

fn Lighting.of(self, concept: Int) -> Glow {
  if @lit.has(concept) { :lit } else if @faded.has(concept) { :faded } else { :unlit }
}

// A link is only as bright as the dimmer of its ends.
fn Lighting.between(self, parent: Int, child: Int) -> Glow {
  Glow.all[min(Int(@of(parent)), Int(@of(child)))]
}

pub view RibbonChart(family: [Int], lighting: Lighting) {
  live chart = Chart(fauna.history, family)
  live links = @chart.links(fauna.history)
  live all_ribbons = family.map(id => @chart.ribbon(id))

  <div
    class="scroller"
    tabindex="0"
    role="group"
    aria-label="Ribbon chart"
    style.--full-width="{@chart.width()}px"
  >
    <p class="hint" aria-hidden="true">"Scroll the chart sideways to reach today →"</p>
    <div class="chart">
      <ol class="annotations">
        for year in @chart.years {
          <li style.width="{@chart.column_width / @chart.width() * 100.0}%">
            <Annotation family={family} year={year}/>
          </li>
        }
      </ol>
      <svg viewBox="0 0 {@chart.width()} {@chart.height}">
        for column in 0..@chart.years.size {
          <path class="leader" d="M{@chart.left_of(column) + 0.5} 0V{@chart.height - 24.0}"/>
        }
        <YearCursor chart={@chart}/>
        <g class="joints">
          for link in @links key "{link.parent}-{link.child}" {
            <Joint link={link} glow={lighting.between(link.parent, link.child)}/>
          }
        </g>
        for ribbon in @all_ribbons {
          <NamedRibbon
            ribbon={ribbon}
            glow={lighting.of(ribbon.concept)}
            is_pinned={lighting.pinned.has(ribbon.concept)}
          />
        }
      </svg>
    </div>
  </div>
}

view Annotation(family: [Int], year: Int) {
  origins = Set.of(family.filter(id => concept_of(id).from == year).map(origin_of))

  <div>
    <b>"{year}"</b>
    <span class="deed">" {origins.keys().map(origin => Text(origin.label)).join(", ")}"</span>
    for note in notes_on(family, year) { <p><Prose text={note}/></p> }
  </div>
}

view YearCursor(chart: Chart) {
  x = chart.x_of(place.year, present_year) else return

  <g class="cursor" transform="translate({x} 0)">
    <path d="M0 0V{chart.height - 18.0}"/>
    <text y={chart.height - 4.0} text-anchor={if x < 20.0 { "start" } else { "middle" }}>
      if place.year == present_year { "Today" } else { "{place.year}" }
    </text>
  </g>
}

view Joint(link: Link, glow: Glow) {
  <g class="joint glow-{glow.name}" style.--x="{link.x}">
    <linearGradient id="joint-{link.parent}-{link.child}">
      <stop offset="0" class="genus-{concept_of(link.parent).name.genus.name}"/>
      <stop offset="1" class="genus-{concept_of(link.child).name.genus.name}"/>
    </linearGradient>
    <path d={link.outline} fill="url(#joint-{link.parent}-{link.child})"/>
  </g>
}

view NamedRibbon(ribbon: Ribbon, glow: Glow, is_pinned: Bool) {
  concept = concept_of(ribbon.concept)
  name = concept.name
  end = if concept.until is some(until) { "{until}" } else { "today" }

  // Without the group around it, the link would be an HTML element, which an SVG doesn't draw.
  <g>
    <a
      class="ribbon glow-{glow.name} genus-{name.genus.name}"
      href={place.link_to_species(ribbon.concept)}
      aria-label="{name.binomial()}, {concept.from} to {end}"
    >
      <path class="band" d={ribbon.outline} style.--x="{ribbon.left.x}"/>
      <g transform="translate({ribbon.left.plus(9.0, 0.0).pair()})"><Caption name={name}/></g>
      if is_pinned {
        <g transform="translate({ribbon.left.plus(94.0, 0.0).pair()})"><Pin/></g>
      }
      if concept.until is none {
        <g class="today" transform="translate({ribbon.right.pair()})">
          <g transform="translate(38 -3) scale(0.31)">
            <Body traits={name_bearer(ribbon.concept).traits}/>
          </g>
          <g transform="translate(72 0)"><Caption name={name}/></g>
        </g>
      }
    </a>
  </g>
}

view Caption(name: Name) {
  <text class="genus" y="-4">{name.genus.label}</text>
  <text class="epithet" y="12">{name.epithet}</text>
}

view Pin() {
  <g class="pin"><path d="M-14 -8l7 -22"/><circle cx="-7" cy="-30" r="6"/></g>
}
