// Tells a finger that's held on a card, to see its tip, from one that taps it or swipes over it.
import widgets/floating
import ../play
import ../rules/river { Spot }
import ./card_words
import ./stage

const hold_time = 500ms

// The card whose tip was asked for.
pub var card: Spot? = none

// The tip may be gone before the finger lifts, and lifting it still mustn't pick the card.
var was_hold = false

pub fn press(event: PointerEvent, spot: Spot) {
  @was_hold = false
  if event.touch { time_press(spot) }
}

action time_press(spot: Spot) {
  restart if running

  await sleep(hold_time)
  @was_hold = true
  @card = spot
}

// The finger has lifted, or has begun to scroll.
pub fn release() { time_press.stop() }

// A browser may take the end of a hold for a click. One that comes from a key has a count of 0.
pub fn is_ended_by(click: PointerEvent) -> Bool { @was_hold and click.click_count > 0 }

task put_tip_away {
  run while @card is not none

  await Window.wait_for(["pointerdown", "keydown"])
  @card = none
}

// The tooltips widget shows nothing to a finger. This goes above the card, where no hand hides it.
pub view HeldTip(spot: Spot) {
  said = card_words.tip(stage.scene, play.tool, spot) else return

  <floating.Panel
    id="held-tip"
    anchor={:element("#{stage.card_id(spot)}")}
    placement={floating.Placement { side: :top, align: :center }}
    popup_class="tip"
  >
    <div role="tooltip">{said}</div>
  </floating.Panel>
}
