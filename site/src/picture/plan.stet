// The route ahead, the player's flags, and where today's dice may leave the sledge.
import browser
import ../rules/river { Spot, Stretch, stretch_count }
import ../words
import ./ink { Pen, at }
import ./layout { Point }
import ./scene { Scene }

// The cards of the route that the sledge has yet to reach.
fn ahead(scene: Scene) -> List<Spot> {
  river.spots.filter(
    spot => scene.plan.route.passes(spot) and spot.stretch >= scene.chart.trail.size
  )
}

// This goes under the cards, so it shows only in the gaps and hides no number.
pub fn draw_rope(pen: Pen, scene: Scene) {
  lanes = scene.plan.route.lanes
  var points: List<Point> = match scene.chart.underfoot() {
    some(here) => [scene.layout.center(here.spot)]
    none => [scene.layout.point(-0.7, F64(lanes[0]))]
  }

  for spot in ahead(scene) { points.push(scene.layout.center(spot)) }
  points.push(scene.layout.point(F64(stretch_count) - 0.3, F64(lanes[stretch_count - 1])))
  ink.line(pen, points.map(point => (point.x, point.y)), 8.0, ink.gold)
}

pub fn draw_marks(pen: Pen, scene: Scene) {
  layout = scene.layout
  for spot in ahead(scene) {
    at(pen, layout.center(spot), () => {
      ink.tile(pen, layout.card_width(), layout.card_height(), "transparent")
      ink.outline(pen, 3.0, ink.gold)
      if scene.flags.has(spot) { draw_flag(pen, layout.card_width() / 2.0 - 12.0, -6.0) }
    })
  }
}

fn draw_flag(pen: Pen, x: F64, foot: F64) {
  ink.polygon(pen, [(x, foot - 26.0), (x + 17.0, foot - 20.0), (x, foot - 13.0)], "#f0443a")
  ink.line(pen, [(x, foot), (x, foot - 26.0)], 2.0, ink.snow)
}

// Each place where the day may end is tagged with its chance.
pub fn draw_stops(pen: Pen, scene: Scene) {
  is_wide = scene.layout == :wide
  for steps, chance in scene.plan.stops {
    if chance < 0.005 { continue }
    odds = words.percent(chance)
    if steps == 0 {
      lift = if is_wide or scene.chart.trail.is_empty() { 46.0 } else { 54.0 }
      ink.tag(
        pen,
        "stuck {odds}",
        inside(scene, scene.sledge_place() - Point { y: lift }),
        ink.gold,
      )
    } else if is_wide {
      ink.tag(pen, "stop {odds}", place_ahead(scene, steps) - Point { y: 37.0 }, ink.gold)
    } else {
      ink.tag(pen, odds, place_ahead(scene, steps) + Point { x: -30.0, y: -17.0 }, ink.gold)
    }
  }
}

fn place_ahead(scene: Scene, steps: Int) -> Point {
  stretch = scene.chart.trail.size + steps - 1
  lane = scene.plan.route.lanes[min(stretch, stretch_count - 1)]
  scene.layout.point(F64(stretch), F64(lane))
}

fn inside(scene: Scene, point: Point) -> Point {
  Point { x: min(point.x, scene.layout.width - 44.0), y: point.y }
}
