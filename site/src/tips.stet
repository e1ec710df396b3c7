// The page's tooltips. style.css lets the mouse through them.
import widgets/tooltips

var dismissals = 0

// Hides the tooltip that's showing, if any.
pub fn dismiss() { @dismissals += 1 }

pub view Tips() {
  <tooltips.Tooltips key={@dismissals} popup_class="tooltip"/>
}
