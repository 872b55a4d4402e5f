import ./views/beetle { BeetleDefinitions }
import ./views/catalog { Catalog }
import ./views/masthead { Masthead }
import ./views/timeline { Timeline }

view Page() {
  <div class="sheet light">
    <BeetleDefinitions/>
    <Masthead/>
    <Timeline/>
    <main><Catalog/></main>
  </div>
}
