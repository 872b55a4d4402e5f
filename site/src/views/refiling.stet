// The tally of Ready specimens, by what they're to be filed under in the slider's year.
import ../cabinet
import ../fauna/fauna { fauna }
import ../fauna/findings { filed_under }
import ../fauna/literature { present_year }
import ../place
import ../rules/survey { ready_specimens, tally }
import ./prose { Prose }

pub view Refiling() {
  // This is apart from the piles so that moving the slider doesn't work it out again.
  live specimens = ready_specimens(fauna.history, cabinet.traced_rows)
  live piles = tally(fauna.history, @specimens, place.year)

  <section class="graphic">
    <h2>"Tally for refiling"</h2>
    <p class="legend">
      if @piles.is_empty() { "No specimen is Ready yet. " }
      if place.year < present_year {
        <strong>"This tally uses the names of {place.year}."</strong>
        " The list, the slips and the CSV file use today’s names."
      } else if not @piles.is_empty() {
        "The Ready specimens, under today’s names."
      }
    </p>
    if @piles.any(pile => pile.filing.is_in_doubt()) {
      <p class="legend">
        "An entry with “or” is for a species whose forms were kept apart in {place.year}. Opening a "
        "specimen’s row, and giving its locality or traits, may tell which form it is."
      </p>
    }
    <ul class="piles">
      for pile in @piles key pile.filing {
        <li>
          <b><Prose text={filed_under(pile.filing, place.year)}/></b> " {pile.numbers.join(", ")}"
        </li>
      }
    </ul>
  </section>
}
