// Paints one frame.
import browser
import ./cards
import ./ink { Pen }
import ./motion { Motion }
import ./scene { Scene }

pub fn paint(pen: Pen, scene: Scene, motion: Motion) {
  ink.block(pen, 0.0, 0.0, scene.layout.width, scene.layout.height, ink.night)
  cards.draw(pen, scene, motion)
}
