// The guard against a stray tap. A touch screen picks what a tap clicks only after the finger has
// lifted. By then the tap has turned its piece, which may have brought a ring under the finger.
import ./hand

var began_on_piece = false

// The mat calls this for every press, which it hears of after the piece or the ring that it's on.
pub fn watch(press: PointerEvent) { @began_on_piece = hand.is_holding_with(press.id) }

// Presses a ring, unless the click is the end of a tap on a piece, which then gets the focus back.
// A click with no count, such as a screen reader's, comes of no tap at all.
pub fn unless_stray(click: PointerEvent, press_ring: fn()) {
  if @began_on_piece and click.click_count > 0 {
    Window.focus_match(".mat .piece", hand.chosen)
  } else {
    press_ring()
  }
}
