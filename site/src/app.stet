import ./fauna/fauna { fauna }
import ./place
import ./rules/facets { listing }
import ./views/beetle { BeetleDefinitions }
import ./views/masthead { Masthead }
import ./views/plates { Plates }
import ./views/timeline { Timeline }

view Page() {
  <div class="sheet light">
    <BeetleDefinitions/>
    <Masthead/>
    <Timeline/>
    <main><Plates species={listing(fauna.history, place.year, place.filters)}/></main>
  </div>
}
