import widgets/dialog
import ./cabinet
import ./place
import ./views/beetle { BeetleDefinitions }
import ./views/catalog { Catalog }
import ./views/drawer_page { DrawerPage }
import ./views/masthead { Masthead }
import ./views/name_index { NameIndex }
import ./views/slip_sheet { SlipSheet }
import ./views/species { SpeciesPage }
import ./views/timeline { Timeline }
import ./views/tracer { Tracer }

claim before cabinet.empty() { dialog.confirm returned true }

view Page() {
  <div class="sheet light">
    <BeetleDefinitions/>
    <Masthead/>
    <Timeline/>
    <main>
      match place.here.screen {
        :catalog => <Catalog/>
        :tracer => <Tracer/>
        :index => <NameIndex/>
        :drawer => <DrawerPage/>
        :slips => <SlipSheet/>
        :species(form) => <SpeciesPage form={form}/>
      }
    </main>
    <dialog.ConfirmDialog/>
  </div>
}
