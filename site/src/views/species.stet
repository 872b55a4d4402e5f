// A species' page. It follows one population, so the slider shows what that beetle was called.
import ../drawing/ribbons { family_of }
import ../fauna/fauna { binomial_of, concept_of, fauna, holder_in, holders_of }
import ../fauna/stories { biography }
import ../place
import ../rules/features { Facet }
import ./beetle { Beetle, describe }
import ./portrait { Portrait }
import ./prose { Prose }
import ./range_map { RangeMap }
import ./ribbon_chart { Lighting, RibbonChart }

pub view SpeciesPage(population: Int) {
  live holders = holders_of(population)
  live family = family_of(fauna.history, @holders)
  live holder = holder_in(population, place.year)
  live shown = concept_of(@holder else @holders[0])

  <title>"{@shown.name.binomial()} · Beetle Names Through Time"</title>
  <article class="profile">
    <header>
      <p class="kicker">
        if @holder is none {
          "Unknown in {place.year}. It will be described as"
        } else {
          "In {place.year}, this beetle goes by"
        }
      </p>
      <h1><i>{@shown.name.binomial()}</i></h1>
      <p class="citation">{@shown.name.citation()}</p>
      <p class="standfirst"><Prose text={biography(population)}/></p>
    </header>
    <figure>
      <figcaption>"How to know it"</figcaption>
      <Portrait traits={fauna.populations[population].traits} noted={Facet.all}/>
    </figure>
    <figure>
      <figcaption>"Its range in Ilvaria, as known in {place.year}"</figcaption>
      <RangeMap features={if @holder is none { [] } else { @shown.features }}/>
      <OtherForms
        populations={
          if @holder is none { [] } else { @shown.populations.filter(other => other != population) }
        }
      />
    </figure>
  </article>
  <section class="graphic">
    <h2>"The life of its name"</h2>
    <p class="legend">
      "Each ribbon is a name with one meaning, colored by its genus. The wider it is, the more it "
      "takes in. The bright ones are the names that this beetle has carried."
    </p>
    <RibbonChart family={@family} lighting={Lighting { lit: @holders, faded: @family }}/>
  </section>
}

view OtherForms(populations: [Int]) {
  <div class="forms">
    if not populations.is_empty() { <p>"The species also takes in beetles like this:"</p> }
    for other in populations {
      traits = fauna.populations[other].traits
      <div role="img" aria-label={describe(traits)} title={describe(traits)}>
        <Beetle traits={traits}/>
      </div>
    }
  </div>
}
