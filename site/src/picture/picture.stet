// Paints one frame.
import browser
import ../rules/river { Spot }
import ./cards { Ring }
import ./ink { Pen }
import ./journey
import ./motion { Motion }
import ./plan
import ./reader
import ./scene { Scene }
import ./scenery

pub fn paint(pen: Pen, scene: Scene, motion: Motion, rings: [(Spot, Ring)]) {
  reader.begin_frame()
  scenery.draw(pen, scene, motion)
  is_underway = not scene.chart.is_over()
  journey.draw_tracks(pen, scene)
  if is_underway and motion.is_dealt() { plan.draw_rope(pen, scene) }
  cards.draw(pen, scene, motion)
  journey.draw_damage(pen, scene)
  if is_underway and motion.is_dealt() { plan.draw_marks(pen, scene) }
  for (spot, ring) in rings { cards.draw_ring(pen, scene, spot, ring) }
  journey.draw_travelers(pen, scene, motion)
  if is_underway and motion.is_dealt() and not scene.is_hauling {
    plan.draw_stops(pen, scene)
    journey.draw_underfoot(pen, scene)
  }

  journey.draw_last_margin(pen, scene)

  // A flake that drifts over a figure is no flaw.
  if not reader.is_proofreading { scenery.draw_snowfall(pen, scene, motion.time) }
  reader.end_frame(pen)
}
