// The tally of Ready specimens, by the species that they're to be filed under.
import ../cabinet
import ../fauna/fauna { binomial_of, fauna }
import ../rules/survey { tally }

pub view Refiling() {
  live piles = tally(fauna.history, cabinet.traced_rows)

  <section class="graphic">
    <h2>"Tally for refiling"</h2>
    <p class="legend">
      if @piles.is_empty() {
        "No specimen is Ready yet."
      } else {
        "The Ready specimens, under today’s names."
      }
    </p>
    <ul class="piles">
      for pile in @piles key pile.species {
        <li><i>{binomial_of(pile.species)}</i> " {pile.numbers.join(", ")}"</li>
      }
    </ul>
  </section>
}
