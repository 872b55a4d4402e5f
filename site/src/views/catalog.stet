import ../fauna/fauna { concept_of, fauna }
import ../place
import ../rules/facets { listing }
import ./filters { ChosenFilters, Filters }
import ./plates { Plates }

pub view Catalog() {
  live species = listing(fauna.history, place.year, place.filters)
  live genera = Set.of(@species.map(id => concept_of(id).name.genus)).size

  <div class="catalog">
    <Filters/>
    <div>
      <header tabindex="-1">
        <h2 class="tally" aria-live="polite">
          "{@species.size} species in {@genera.with_noun("genus", "genera")}, as accepted in {place.year}"
        </h2>
        <ChosenFilters/>
      </header>
      if @species.is_empty() {
        <p class="notice">
          "No species accepted in {place.year} fits these filters. Try another year, or remove a filter."
        </p>
      }
      <Plates species={@species}/>
    </div>
  </div>
}
