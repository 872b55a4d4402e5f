// The tally of Ready specimens, by what they're to be filed under in the slider's year.
import ../cabinet
import ../fauna/fauna { fauna }
import ../fauna/findings { filed_under }
import ../fauna/literature { present_year }
import ../place
import ../rules/tally { ready_specimens, tally }
import ./prose { Prose }

pub view Tally() {
  // This is apart from the entries so that moving the slider doesn't work it out again.
  live specimens = ready_specimens(fauna.history, cabinet.traced_rows)
  live entries = tally(fauna.history, @specimens, place.year)

  <section class="graphic">
    <h2>"Tally for refiling"</h2>
    <p class="legend">
      if @entries.is_empty() { "No specimen is Ready yet. " }
      if place.year < present_year {
        <strong>"This tally uses the names of {place.year}."</strong>
        " The list, the slips and the CSV file use today’s names."
      } else if not @entries.is_empty() {
        "The Ready specimens, under today’s names."
      }
    </p>
    if @entries.any(entry => entry.filing.is_in_doubt()) {
      <p class="legend">
        "An entry with “or” is for a species whose forms were kept apart in {place.year}. Opening a "
        "specimen’s row, and giving its locality or traits, may tell which form it is."
      </p>
    }
    <ul class="entries">
      for entry in @entries key entry.filing {
        <li>
          <b><Prose text={filed_under(entry.filing, place.year)}/></b> " {entry.numbers.join(", ")}"
        </li>
      }
    </ul>
  </section>
}
