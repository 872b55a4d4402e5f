// The page for tracing a label.
import ../drawing/ribbons { family_of }
import ../fauna/fauna { binomials, fauna }
import ../fauna/findings { filing_line, headline, pins_in_words }
import ../fauna/literature { present_year }
import ../place
import ../rules/label { Label }
import ../rules/suggestions { corrected, offers_for }
import ../rules/tracing { Tracing }
import ./comparison { Comparison }
import ./correction
import ./label_form { OfferedName }
import ./older_books { OlderBooks }
import ./open_row { AsPasted, MissingRow, RowBar }
import ./prose { Prose }
import ./ribbon_chart { Lighting, RibbonChart }
import ./sample_labels { SampleLabels }

pub view Tracer() {
  <title>"Trace a label · Beetle Names Through Time"</title>
  <div class="beside-form">
    <header aria-live="polite">
      <p class="kicker">
        if place.source is :row(row) { "Specimen {row.pasted.number}" } else { "Trace a label" }
      </p>
      match (place.written, place.traced) {
        (some(written), some(traced)) => {
          <h1><Prose text={headline(traced)}/></h1>
          <OlderBooks traced={traced}/>
          <p class="standfirst"><Prose text={pins_in_words(traced, written.date)}/></p>
        }
        (some(written), none) => <UnknownName written={written}/>
        _ if place.source is :missing_row(number) => <MissingRow number={number}/>
        else => {
          <h1>"What does the label say?"</h1>
          <p class="standfirst">
            "Copy its name and its date, since one name could mean different beetles in different years."
          </p>
        }
      }
      if place.source is :row(row) { <AsPasted pasted={row.pasted}/> }
    </header>
    <correction.TracerForm/>
  </div>
  if place.traced is some(traced) {
    <section class="graphic">
      <h2>"The paths that it could have taken"</h2>
      <TrailLegend traced={traced}/>
      <RibbonChart family={family_of(fauna.history, traced.pins)} lighting={lighting_for(traced)}/>
    </section>
    <Comparison traced={traced}/>
  }
  if place.source is :row(row) { <RowBar row={row}/> } else { <SampleLabels/> }
}

pub fn lighting_for(traced: Tracing) -> Lighting {
  Lighting { lit: traced.lit, faded: traced.reached, pinned: traced.pins }
}

pub view TrailLegend(traced: Tracing) {
  <p class="legend">
    "A pin marks what the label could have meant, and the bright ribbons are where that could have led. "
    "Gray ones are out of its reach, and pale ones are ruled out by the specimen. "
    <span class="filing">
      if place.year == present_year {
        "Move the year slider to see where it would have been filed along the way."
      } else {
        <Prose text={filing_line(traced, place.year)}/>
      }
    </span>
  </p>
}

view UnknownName(written: Label) {
  live offered = offers_for(fauna.history, binomials, written.name)

  <h1>"No monograph has quite that name"</h1>
  if @offered.is_empty() {
    <p class="standfirst">
      "Nothing in the catalog is spelled like it. Try just the first letters of either word."
    </p>
  } else {
    <p class="standfirst">"Could the label mean one of these?"</p>
    <ul class="guesses">
      for offer in @offered key offer {
        name = corrected(written.name, offer)
        <li>
          if place.source is :row(row) {
            <button class="link" on.click={correction.save_with_name(row, name)}>
              <OfferedName offer={offer}/>
            </button>
          } else {
            <a href={place.link_to_label(name, written.date)}><OfferedName offer={offer}/></a>
          }
        </li>
      }
    </ul>
  }
}
