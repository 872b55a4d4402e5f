import ./fauna/fauna { fauna }
import ./fauna/literature { present_year }
import ./rules/facets { listing }
import ./views/beetle { BeetleDefinitions }
import ./views/plates { Plates }

view Page() {
  <div class="sheet light">
    <BeetleDefinitions/>
    <main><Plates species={listing(fauna.history, present_year, [])}/></main>
  </div>
}
