// The route ahead, the player's flags, where planks could go, and where today's dice may stop.
import browser
import ../rules/river { stretch_count }
import ../words
import ./ink { Pen, at }
import ./journey
import ./layout { Point }
import ./scene { Scene }
import ./timber

// This goes under the cards, so it shows only in the gaps and hides no number.
pub fn draw_rope(pen: Pen, scene: Scene) {
  lanes = scene.plan.route.lanes
  var points: List<Point> = match scene.chart.underfoot() {
    some(here) => [scene.layout.center(here.spot)]
    none => [scene.layout.point(-0.7, F64(lanes[0]))]
  }

  for spot in scene.route_ahead() { points.push(scene.layout.center(spot)) }
  points.push(scene.layout.point(F64(stretch_count) - 0.3, F64(lanes[stretch_count - 1])))
  ink.line(pen, points.map(point => (point.x, point.y)), 8.0, ink.gold)
}

pub fn draw_marks(pen: Pen, scene: Scene) {
  layout = scene.layout
  for spot in scene.plank_sites {
    has_band = words.footing(scene.chart, spot, scene.horses()) is not none
    at(pen, layout.center(spot), () => timber.draw_corners(pen, layout, has_band))
  }

  for spot in scene.route_ahead() {
    at(pen, layout.center(spot), () => {
      ink.tile(pen, layout.card_width(), layout.card_height(), "transparent")
      ink.outline(pen, 3.0, ink.gold)
      if scene.flags.has(spot) { draw_flag(pen, layout.card_width() / 4.0 + 6.5, -6.0) }
    })
  }
}

fn draw_flag(pen: Pen, x: F64, foot: F64) {
  ink.polygon(pen, [(x, foot - 26.0), (x + 17.0, foot - 20.0), (x, foot - 13.0)], "#f0443a")
  ink.line(pen, [(x, foot), (x, foot - 26.0)], 2.0, ink.snow)
}

// Each place where the day may end is tagged with its chance. The tag lies along the card's top
// edge, between its number and the band of the card above.
pub fn draw_stops(pen: Pen, scene: Scene) {
  lift = Point { y: scene.layout.card_height() / 2.0 + 1.0 }
  for steps, chance in scene.plan.stops {
    if chance < 0.005 { continue }
    odds = words.percent(chance)
    if steps == 0 {
      text = "stuck {odds}"
      ink.tag(pen, text, stuck_place(pen, scene, ink.tag_width(pen, text)), ink.gold)
    } else {
      text = if scene.layout == :wide { "stop {odds}" } else { odds }
      ink.tag(pen, text, place_ahead(scene, steps) - lift, ink.gold)
    }
  }
}

// It's above the sledge, but no higher than the first lane's tags, which are clear of the grid's
// names. In a tall picture the tag of the card underfoot is there too, so the two go side by side.
fn stuck_place(pen: Pen, scene: Scene, width: F64) -> Point {
  (layout, sledge) = (scene.layout, scene.sledge_place())
  if layout == :wide {
    return Point { x: sledge.x, y: max(sledge.y - 46.0, layout.top + 2.5) }
  }

  (text, beside) = journey.underfoot_tag(pen, scene) else return sledge - Point { y: 46.0 }
  apart = Point { x: (ink.tag_width(pen, text) + width) / 2.0 + 2.0 }
  if sledge.x > layout.width / 2.0 { beside - apart } else { beside + apart }
}

fn place_ahead(scene: Scene, steps: Int) -> Point {
  stretch = scene.chart.stretch_after(steps)
  lane = scene.plan.route.lanes[min(stretch, stretch_count - 1)]
  scene.layout.point(F64(stretch), F64(lane))
}
