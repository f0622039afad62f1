// Moves the keyboard's focus among the cards.
import ../rules/river { Spot }
import ./stage

// Tab stops at this one card, and the arrow keys move on from it.
pub var card = Spot { stretch: 0, lane: 2 }

pub fn rest_on(spot: Spot) { @card = spot }

table arrow_step(key: Str) -> (Int, Int)? {
  "ArrowLeft"  => (-1, 0)
  "ArrowRight" => (1, 0)
  "ArrowUp"    => (0, -1)
  "ArrowDown"  => (0, 1)
  else         => none
}

pub fn move(event: KeyEvent) {
  (right, down) = arrow_step(event.key) else return
  event.prevent_default()
  (onward, sideways) = if stage.layout == :wide { (right, down) } else { (down, right) }
  stretch = river.Stretch.of(@card.stretch + onward) else return
  lane = river.Lane.of(@card.lane + sideways) else return
  Window.focus(stage.card_id(Spot { stretch, lane }))
}
