// What stands under a label's verdict when an older book would lead to other species.
import ../fauna/findings { caution }
import ../rules/tracing { Tracing }
import ./prose { Prose }

pub view OlderBooks(traced: Tracing) {
  warning = caution(traced) else return

  <p class="older-books caution"><span><Prose text={warning}/></span></p>
}
