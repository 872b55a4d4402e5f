// The screen for working through a drawer.
import browser
import ../cabinet
import ../fauna/spreadsheet { write_csv }
import ../place
import ./drawer_list { DrawerList }
import ./paste_box { PasteBox }
import ./tally { Tally }

pub view DrawerPage() {
  live total = cabinet.drawer.rows.size

  <title>"Drawer · Beetle Names Through Time"</title>
  <div class="introduction">
    <header>
      <p class="kicker">"Drawer"</p>
      <h1>
        if @total == 0 {
          "The drawer is empty"
        } else {
          {@total.with_noun("specimen", "specimens")}
        }
      </h1>
      <p class="standfirst">
        "Paste a drawer’s labels to trace them all at once. Your work is kept in this browser."
      </p>
      if @total > 0 {
        <div class="row">
          <button on.click={Files.download(File([write_csv(cabinet.traced_rows)], "drawer.csv"))}>
            "Download CSV"
          </button>
          <a class="button" href={place.link_to(:slips)}>"Print slips"</a>
        </div>
      }
    </header>
    <PasteBox/>
  </div>
  if cabinet.is_unreadable {
    <p class="notice">
      "The drawer that was kept here couldn’t be read. Adding specimens starts a new one."
    </p>
  }
  if @total > 0 {
    <DrawerList/>
    <Tally/>
  }
}
