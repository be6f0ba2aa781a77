// "Do it for me", which shows while the verdict is "Nearly", and the shield over where it was.
import page
import ./game
import ./sockets

// Where "Do it for me" was, for a second after it has moved pieces.
var shielded: page.Rect? = none

pub view MendButton() {
  if game.verdict is some(:nearly(_)) {
    <button class="primary mend" on.click={mend()}>"Do it for me"</button>
  }
}

fn mend() {
  place = page.rect(".mend") else panic("the button isn't drawn")
  if game.mend_fit() {
    shield(place)
    sockets.focus_outline()
  }
}

action shield(place: page.Rect) {
  restart if running

  @shielded = place
  await sleep(1s)
  @shielded = none
}

// Takes a second press, which would land on whatever has come in the button's place. A finger that
// lifts after the shield has gone would still click, so its touch is canceled as it begins.
pub view Shield() {
  place = @shielded else return

  <div
    class="shield"
    style.left="{place.x}px"
    style.top="{place.y}px"
    style.width="{place.width}px"
    style.height="{place.height}px"
    on.mousedown={event.prevent_default()}
    on.touchstart={event.prevent_default()}
  ></div>
}
