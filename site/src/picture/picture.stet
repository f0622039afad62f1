// Paints one frame.
import browser
import ./cards
import ./ink { Pen }
import ./motion { Motion }
import ./scene { Scene }
import ./scenery

pub fn paint(pen: Pen, scene: Scene, motion: Motion) {
  scenery.draw(pen, scene, motion)
  cards.draw(pen, scene, motion)
  scenery.draw_snowfall(pen, scene, motion.time)
}
