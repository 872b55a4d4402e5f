// A species' page. It follows one form, so the slider shows what that beetle was called.
import ../drawing/ribbons { family_of }
import ../fauna/fauna { concept_of, fauna, holder_in, holders_of }
import ../fauna/findings { headline, pins_in_words }
import ../fauna/stories { chapter }
import ../place
import ../rules/features { Facet }
import ./beetle { Beetle, describe }
import ./comparison { Comparison }
import ./label_form { LabelForm }
import ./older_books { OlderBooks }
import ./portrait { Portrait }
import ./prose { Prose }
import ./range_map { RangeMap }
import ./ribbon_chart { Lighting, RibbonChart }
import ./tracer { TrailLegend, lighting_for }

pub view SpeciesPage(form: Int) {
  live holders = holders_of(form)
  live holder = holder_in(form, place.year)
  live shown = concept_of(@holder else @holders[0])

  <title>"{@shown.name.binomial()} · Beetle Names Through Time"</title>
  <article class="profile">
    <header>
      <p class="kicker">
        if @holder is none {
          "Unknown in {place.year}. It will be described as"
        } else {
          "In {place.year}, this beetle goes by"
        }
      </p>
      <h1><i>{@shown.name.binomial()}</i></h1>
      <p class="citation">{@shown.name.citation()}</p>
      <Biography holders={@holders}/>
    </header>
    <figure>
      <figcaption>"How to know it"</figcaption>
      <Portrait traits={fauna.forms[form].traits} noted={Facet.all}/>
    </figure>
    <figure>
      <figcaption>"Its range in Ilvaria, as known in {place.year}"</figcaption>
      <RangeMap features={if @holder is none { [] } else { @shown.features }}/>
      <OtherForms
        forms={if @holder is none { [] } else { @shown.forms.filter(other => other != form) }}
      />
    </figure>
  </article>
  <NameHistory holders={@holders}/>
  if place.traced is some(traced) { <Comparison traced={traced}/> }
}

view Biography(holders: [Int]) {
  <ol class="biography">
    for id in holders {
      <li class.current={concept_of(id).is_accepted_in(place.year)}>
        <b>"{concept_of(id).from} "</b>
        <span><Prose text={chapter(id)}/></span>
      </li>
    }
  </ol>
  if holders.size == 1 {
    <p class="standfirst">"Nobody has seen a reason to change that."</p>
  }
}

view NameHistory(holders: [Int]) {
  // A label that came in the address may have a meaning outside this beetle's own family.
  live family = family_of(fauna.history, holders + (place.traced?.pins else []))
  live lighting = if place.traced is some(traced) {
    lighting_for(traced)
  } else {
    Lighting { lit: holders, faded: @family }
  }

  <section class="graphic">
    <div class="beside-form">
      <header aria-live="polite">
        if place.traced is some(traced) and place.written is some(written) {
          <p class="kicker">"Your label"</p>
          <h2><Prose text={headline(traced)}/></h2>
          <OlderBooks traced={traced}/>
          <p>
            <Prose text="{pins_in_words(traced, written.date)} "/>
            <button class="link" on.click={place.remove_label()}>"Put the label away"</button>
          </p>
          <TrailLegend traced={traced}/>
        } else {
          <h2>"The life of its name"</h2>
          <p class="legend">
            "Each ribbon is a name with one meaning, colored by its genus. The wider it is, the "
            "more it takes in. The bright ones are the names that this beetle has carried. Enter "
            "a label to light up the ribbons that it could have followed instead."
          </p>
        }
      </header>
      <LabelForm/>
    </div>
    <RibbonChart family={@family} lighting={@lighting}/>
  </section>
}

view OtherForms(forms: [Int]) {
  <div class="forms">
    if not forms.is_empty() { <p>"The species also takes in beetles like this:"</p> }
    for other in forms {
      traits = fauna.forms[other].traits
      <a
        href={place.link_to(:species(other))}
        aria-label={describe(traits)}
        title={describe(traits)}
      >
        <Beetle traits={traits}/>
      </a>
    }
  </div>
}
