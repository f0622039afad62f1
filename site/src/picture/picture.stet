// Paints one frame.
import browser
import ./cards
import ./ink { Pen }
import ./motion { Motion }
import ./plan
import ./scene { Scene }
import ./scenery

pub fn paint(pen: Pen, scene: Scene, motion: Motion) {
  scenery.draw(pen, scene, motion)
  plan.draw_rope(pen, scene)
  cards.draw(pen, scene, motion)
  plan.draw_marks(pen, scene)
  plan.draw_stops(pen, scene)
  scenery.draw_snowfall(pen, scene, motion.time)
}
