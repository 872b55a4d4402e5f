import ../fauna/fauna { binomials, concept_of, fauna }
import ../fauna/literature { present_year }
import ../place
import ../rules/facets { listing }
import ./filters { ChosenFilters, Filters }
import ./label_form { LabelForm }
import ./plates { Plates }
import ./sample_labels { SampleLabels }

const species_today: Int = listing(fauna.history, present_year, []).size

pub view Catalog() {
  live species = listing(fauna.history, place.year, place.filters)
  live genera = Set.of(@species.map(id => concept_of(id).name.genus)).size

  <title>"Beetle Names Through Time"</title>
  <Introduction/>
  <div class="catalog">
    <Filters/>
    <div>
      <header tabindex="-1">
        <h2 class="totals" aria-live="polite">
          "{@species.size} species in {@genera.with_noun("genus", "genera")}, as accepted in {place.year}"
        </h2>
        <ChosenFilters/>
      </header>
      if @species.is_empty() {
        <p class="notice">
          "No species accepted in {place.year} fits these filters. Try another year, or remove a filter."
        </p>
      }
      <Plates species={@species}/>
    </div>
  </div>
}

view Introduction() {
  <div class="beside-form">
    <header>
      <h1>"The beetles stayed the same." <br/> "Their names didn’t."</h1>
      <p class="standfirst">
        "A century of quarrels left the imaginary island of Ilvaria with {binomials.size} names for "
        "{species_today} species. Copy an old label to learn what it could be today, or drag the "
        "year to see the catalog as it once stood."
      </p>
    </header>
    <LabelForm/>
  </div>
  <SampleLabels/>
}
