// The page's tooltips. style.css lets the mouse through them.
import widgets/tooltips

// The widget has no call that hides its tooltip. But a view starts afresh when its key changes, and
// a fresh one shows nothing, so this is its key.
var widget_key = 0

// Hides the tooltip that's showing, if any.
pub fn dismiss() { @widget_key += 1 }

pub view Tips() {
  <tooltips.Tooltips key={@widget_key} popup_class="tooltip"/>
}
