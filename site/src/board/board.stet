// The canvas, with a clear button over each card for the pointer, the keyboard and screen readers.
import ../play
import ../rules/river { Spot }
import ./canvas { Canvas }
import ./card_words
import ./cursor
import ./hold { HeldTip }
import ./lookout { Lookout }
import ./stage

pub view Board() {
  <div class="board" style.aspect-ratio="{stage.layout.width} / {stage.layout.height}">
    <Canvas/>
    <Lookout/>
    <div role="group" aria-label="Thickness cards" on.keydown={cursor.move(event)}>
      for i, spot in river.spots key i { <Card spot={spot}/> }
    </div>
    if hold.card is some(spot) { <HeldTip spot={spot}/> }
  </div>
}

view Card(spot: Spot) {
  center = stage.layout.center(spot)

  <button
    id={stage.card_id(spot)}
    class="plain ice-card"
    aria-disabled={play.chart.is_over()}
    class.on-route={stage.scene.is_on_route(spot)}
    aria-label={card_words.name(stage.scene, spot)}
    data-tip={card_words.tip(stage.scene, play.tool, spot)}
    style.left="{center.x / stage.layout.width * 100.0}%"
    style.top="{center.y / stage.layout.height * 100.0}%"
    style.width="{stage.layout.cell_width / stage.layout.width * 100.0}%"
    style.height="{stage.layout.cell_height / stage.layout.height * 100.0}%"
    tabindex={if spot == cursor.card { 0 } else { -1 }}
    on.focus={cursor.rest_on(spot)}
    on.pointerdown={hold.press(event, spot)}
    on.pointerup={hold.release()}
    on.pointercancel={hold.release()}
    on.contextmenu={if event.touch { event.prevent_default() }}
    on.click={if not hold.is_ended_by(event) { play.pick_card(spot) }}
  ></button>
}
