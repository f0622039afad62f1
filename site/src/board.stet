// The canvas, with a clear button over each card for the pointer, the keyboard and screen readers.
import browser
import widgets/floating
import ./hold
import ./picture/cards { Ring }
import ./picture/layout { Layout }
import ./picture/motion { Motion }
import ./picture/picture
import ./picture/scene { Scene }
import ./play
import ./rules/chart { plank_price }
import ./rules/river { Spot }
import ./words

// This is a copy of the query for "Upright" in layouts.css, which describes the layouts.
const upright = "(width <= 720px), (height <= 500px), (width <= 1000px) and (height <= 600px)"

const landscape = "(orientation: landscape)"

var layout = fitting_layout()
var is_sideways = Window.matches_media(landscape)

// Tab stops at this one card, and the arrow keys move on from it.
var cursor = Spot { stretch: 0, lane: 2 }

live scene = Scene {
  layout: @layout,
  chart: play.chart,
  belief: play.belief,
  plan: play.plan,
  flags: play.flags_ahead,
  plank_sites: play.plank_sites,
  is_hauling: play.haul.running,
  revealed: play.revealed,
  margins: play.margins,
}

fn fitting_layout() -> Layout {
  if Window.matches_media(upright) { :tall } else { :wide }
}

task follow_window {
  loop {
    await Window.wait_for(["resize"])
    @layout = fitting_layout()
    @is_sideways = Window.matches_media(landscape)
  }
}

// The page scrolls to the sledge as a haul begins or a phone is turned, and goes along with it.
task follow_sledge {
  restart on @scene.sledge_place(), play.hauls_begun, @is_sideways

  await next_draw()
  Window.scroll_into_view("lookout")
}

fn animate(canvas: HTMLCanvasElement) {
  pen = canvas.get_context("2d") else return
  var motion = Motion {}
  var last_frame = await Window.next_frame()
  loop {
    now = await Window.next_frame()
    if Window.matches_media("(prefers-reduced-motion: reduce)") {
      motion = Motion.at_rest(@scene)
    } else {
      motion.follow(@scene, (now - last_frame) / 1000.0)
    }

    last_frame = now
    scale = fit(canvas, @layout)
    pen.set_transform(scale, 0, 0, scale, 0, 0)
    picture.paint(pen, @scene, motion, rings())
  }
}

// The card that has the pointer gets a ring, and so does the one that has the keyboard's focus.
fn rings() -> List<(Spot, Ring)> {
  focus: Ring = if Window.matches_media("(forced-colors: active)") { :bold } else { :thin }
  cards_that(":hover").map(it => (it, Ring.thin))
    + cards_that(":focus-visible").map(it => (it, focus))
}

fn cards_that(state: Str) -> List<Spot> {
  ids = Window.find(".ice-card{state}", "id").map(found => found.0)
  river.spots.filter(spot => ids.has("card-{spot.index()}"))
}

// Gives the canvas a pixel for each of the screen's, and returns how many go to a unit of the
// layout.
fn fit(canvas: HTMLCanvasElement, shape: Layout) -> F64 {
  scale = F64(canvas.client_width) * window.device_pixel_ratio / shape.width
  width = (shape.width * scale).round().to_int_clamped(1, 8192)
  height = (shape.height * scale).round().to_int_clamped(1, 8192)
  if canvas.width != width { canvas.width = width }
  if canvas.height != height { canvas.height = height }
  scale
}

table arrow_step(key: Str) -> (Int, Int)? {
  "ArrowLeft"  => (-1, 0)
  "ArrowRight" => (1, 0)
  "ArrowUp"    => (0, -1)
  "ArrowDown"  => (0, 1)
  else         => none
}

fn move_cursor(event: KeyEvent) {
  (right, down) = arrow_step(event.key) else return
  event.prevent_default()
  (onward, sideways) = if @layout == :wide { (right, down) } else { (down, right) }
  stretch = river.Stretch.of(@cursor.stretch + onward) else return
  lane = river.Lane.of(@cursor.lane + sideways) else return
  Window.focus("card-{Spot { stretch, lane }.index()}")
}

pub view Board() {
  <div class="board" style.aspect-ratio="{@layout.width} / {@layout.height}">
    <canvas
      key="{play.crossing.river} {@layout.name}"
      role="img"
      aria-label="The frozen river"
      on.mount={await animate(element)}
    ></canvas>
    <div id="lookout" style.top="{@scene.sledge_place().y / @layout.height * 100.0}%"></div>
    <div role="group" aria-label="Thickness cards" on.keydown={move_cursor(event)}>
      for i, spot in river.spots key i { <Card spot={spot}/> }
    </div>
    if hold.card is some(spot) { <HeldTip spot={spot}/> }
  </div>
}

view Card(spot: Spot) {
  center = @layout.center(spot)
  face = match play.revealed {
    some(cards) => "{cards.thickness(spot)} thick"
    none => words.card(play.chart, play.belief, spot, play.horses)
  }

  planked = if play.chart.planks.has(spot) { ", planked" } else { "" }

  <button
    id="card-{spot.index()}"
    class="plain ice-card"
    aria-disabled={play.chart.is_over()}
    class.on-route={is_on_route(spot)}
    aria-label="{spot.name()}: {face}{planked}{part_played(spot)}"
    data-tip={tip(spot)}
    style.left="{center.x / @layout.width * 100.0}%"
    style.top="{center.y / @layout.height * 100.0}%"
    style.width="{@layout.cell_width / @layout.width * 100.0}%"
    style.height="{@layout.cell_height / @layout.height * 100.0}%"
    tabindex={if spot == @cursor { 0 } else { -1 }}
    on.focus={@cursor = spot}
    on.pointerdown={hold.press(event, spot)}
    on.pointerup={hold.release()}
    on.pointercancel={hold.release()}
    on.contextmenu={if event.touch { event.prevent_default() }}
    on.click={if not hold.is_ended_by(event) { play.choose(spot) }}
  ></button>
}

// The tooltips widget shows nothing to a finger. This goes above the card, where no hand hides it.
view HeldTip(spot: Spot) {
  if tip(spot) is some(said) {
    <floating.Panel
      id="held-tip"
      anchor={:element("#card-{spot.index()}")}
      placement={floating.Placement { side: :top, align: :center }}
      popup_class="tip"
    >
      <div role="tooltip">{said}</div>
    </floating.Panel>
  }
}

fn is_on_route(spot: Spot) -> Bool {
  not play.chart.is_over()
    and play.plan.route.passes(spot)
    and spot.stretch >= play.chart.trail.size
}

fn part_played(spot: Spot) -> Text {
  if play.revealed is not none {
    margin = play.margins.first_where(it => it.spot == spot) else return ""
    return ", {words.spare(margin.spare)}"
  }

  if play.chart.underfoot() is some(here) and here.spot == spot {
    return ", under the sledge with strain {here.strain}"
  }

  if play.flags_ahead.has(spot) {
    ", flagged"
  } else if is_on_route(spot) {
    ", on the route"
  } else {
    ""
  }
}

fn tip(spot: Spot) -> Text? {
  chart = play.chart
  if play.haul.running or chart.is_over() or not chart.can_reach(spot) { return none }
  odds = words.odds(chart, play.belief, spot, play.horses) + plank_offer(spot) + stop_odds(spot)
  if play.tool != :drill or chart.drill_refusal(spot) is not none { return odds }
  "{odds} Drill for {words.coins(chart.drill_price(spot))}."
}

fn plank_offer(spot: Spot) -> Text {
  if play.tool == :plank and play.chart.take_up_refusal(spot) is none {
    return " Take up its planks for {words.coins(plank_price)} back."
  }

  if not play.plank_sites.has(spot) { return "" }
  " {words.odds_with_planks(play.chart, play.belief, spot, play.horses)}"
}

fn stop_odds(spot: Spot) -> Text {
  if not is_on_route(spot) { return "" }
  chance = play.plan.stops.get(spot.stretch + 1 - play.chart.trail.size) else return ""
  " The dice stop you here {words.percent(chance)} of the time."
}
