// The notice under a label's verdict: a caution about older books, or that they're allowed for.
import ../fauna/findings { caution }
import ../place
import ../rules/tracing { Tracing }
import ./prose { Prose }

pub view OlderBooks(traced: Tracing) {
  is_allowed = traced.allows_older_books
  notice: Text = if is_allowed {
    "Older books are allowed for, so any earlier meaning of the name is followed too."
  } else {
    caution(traced) else return
  }

  // One button serves both ways, so that it keeps the keyboard's focus.
  <p class="notice older-books" class.caution={not is_allowed}>
    <span><Prose text={notice}/></span>
    " "
    <button class="link" on.click={place.change_label(:allow_older_books(not is_allowed))}>
      if is_allowed { "Stop allowing for older books" } else { "Allow for older books" }
    </button>
  </p>
}
