// The box that a drawer's lines are pasted into.
import ../cabinet
import ../rules/drawer { Refusal }
import ../rules/pasting { nonblank_lines }

// These outlive the view, so that a refused line is still there after a visit to another screen.
var lines = ""
var refused: List<Refusal> = []

pub view PasteBox() {
  var added: Int? = none

  // A reason goes once its line has been changed or deleted.
  live in_box = Set.of(nonblank_lines(@lines))
  live standing = @refused.filter(refusal => @in_box.has(refusal.line))

  fn add() {
    before = cabinet.drawer.rows.size
    @refused = cabinet.add_lines(@lines)
    @added = cabinet.drawer.rows.size - before
    @lines = @refused.map(refusal => refusal.line).join("\n")
  }

  <form on.submit={add()}>
    <label>
      "Specimens to add"
      <textarea
        placeholder="D1 | Aurelissa picta | 1908 | Ash Mountains"
        spellcheck="false"
        aria-describedby="line-format"
        value={edit @lines}
      ></textarea>
    </label>
    <small id="line-format">
      "One to a line: number, name, date and locality, with tabs or | between them. "
      "The last two may be left out."
    </small>
    <div class="row">
      <button class="primary">"Add to the drawer"</button>
      <span role="status">
        if @added is some(count) { "Added {count.with_noun("row", "rows")}. " }
        if not @refused.is_empty() { "Refused {@refused.size.with_noun("line", "lines")}." }
      </span>
    </div>
    if not @standing.is_empty() {
      <ul class="refusals" aria-label="Refused lines" tabindex="0">
        for i, refusal in @standing key i {
          <li><code>{refusal.line}</code> " " <span>{refusal.flaw.reason}</span></li>
        }
      </ul>
    }
  </form>
}
