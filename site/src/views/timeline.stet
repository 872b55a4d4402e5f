// The year slider, over a chart of how many species were accepted.
import icons { Icon }
import router
import ../fauna/fauna { fauna }
import ../fauna/literature { Work, first_year, latest_work, present_year }
import ../place
import ../rules/facets { listing }

const totals: List<Int> = Work.all.map(work => listing(fauna.history, work.year, []).size)
const highest_total: Int = totals.max() else panic("there are no monographs")

var is_playing = false

live earlier = Work.all.last_where(work => work.year < place.year)?.year else first_year
live later = year_of_next_work(place.year)

fn year_of_next_work(year: Int) -> Int {
  Work.all.first_where(work => work.year > year)?.year else present_year
}

task play {
  run while @is_playing

  while place.year < present_year {
    await sleep(1.2s)
    place.show_year(@later)
  }

  @is_playing = false
}

// Playing on would undo a press of Back, and wipe out the way forward.
task pause_on_back {
  restart on router.url

  if router.arrival == :back_forward { @is_playing = false }
}

fn toggle_playing() {
  if not @is_playing and place.year == present_year { place.show_year(first_year) }
  @is_playing = not @is_playing
}

fn stop_at(year: Int) {
  @is_playing = false
  place.show_year(year)
}

pub view Timeline() {
  live year: Int = place.year

  <section class="timeline" aria-label="Timeline">
    <p class="year">
      <small>
        if @year == present_year { "As known today" } else { "As known in" }
      </small>
      <b>"{@year}"</b>
    </p>
    <div class="buttons">
      <button
        class="icon ghost"
        aria-label="Previous monograph"
        disabled={@year == first_year}
        on.click={stop_at(@earlier)}
      >
        <Icon name={icons.chevron_left}/>
      </button>
      <button
        class="icon"
        aria-label={if @is_playing { "Pause" } else { "Play the century" }}
        on.click={toggle_playing()}
      >
        <Icon name={if @is_playing { icons.pause } else { icons.play }}/>
      </button>
      <button
        class="icon ghost"
        aria-label="Next monograph"
        disabled={@year == present_year}
        on.click={stop_at(@later)}
      >
        <Icon name={icons.chevron_right}/>
      </button>
    </div>
    <div class="track">
      <Totals year={@year}/>
      <input
        type="range"
        aria-label="Year"
        min={first_year}
        max={present_year}
        value={@year}
        on.input={stop_at(value)}
      />
    </div>
    <LatestWork work={latest_work(@year)}/>
  </section>
}

view Totals(year: Int) {
  <svg
    viewBox="{first_year} 0 {present_year - first_year} {highest_total}"
    preserveAspectRatio="none"
    aria-hidden="true"
  >
    for work in Work.all {
      total = totals[Int(work)]
      <rect
        class.past={work.year <= year}
        class.latest={work == latest_work(year)}
        x={work.year}
        y={highest_total - total}
        width={F64(year_of_next_work(work.year) - work.year) - 0.2}
        height={total}
      />
    }
  </svg>
}

view LatestWork(work: Work) {
  total = totals[Int(work)]
  change = total - (totals.get(Int(work) - 1) else 0)

  <p class="latest-work">
    <span>"{work.author.label}, {work.year}: " <cite>{work.title}</cite></span>
    <span class="total">
      "{total} species in all"
      if change > 0 { " (+{change})" } else if change < 0 { " (−{-change})" }
    </span>
  </p>
}
