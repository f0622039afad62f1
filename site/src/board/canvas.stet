// Paints the picture on every frame, at the screen's own resolution.
import browser
import ../picture/cards { Ring }
import ../picture/layout { Layout }
import ../picture/motion { Motion }
import ../picture/picture
import ../play
import ../rules/river { Spot }
import ./stage

pub view Canvas() {
  <canvas
    key="{play.crossing.river} {stage.layout.name}"
    role="img"
    aria-label="The frozen river"
    on.mount={await animate(element)}
  ></canvas>
}

fn animate(canvas: HTMLCanvasElement) {
  pen = canvas.get_context("2d") else return
  var motion = Motion {}
  var last_frame = await Window.next_frame()
  loop {
    now = await Window.next_frame()
    if Window.matches_media("(prefers-reduced-motion: reduce)") {
      motion = Motion.at_rest(stage.scene)
    } else {
      motion.follow(stage.scene, (now - last_frame) / 1000.0)
    }

    last_frame = now
    scale = fit(canvas, stage.layout)
    pen.set_transform(scale, 0, 0, scale, 0, 0)
    picture.paint(pen, stage.scene, motion, rings())
  }
}

// The card that has the pointer gets a ring, and so does the one that has the keyboard's focus.
fn rings() -> List<(Spot, Ring)> {
  focus: Ring = if Window.matches_media("(forced-colors: active)") { :bold } else { :thin }
  cards_that(":hover").map(it => (it, Ring.thin))
    + cards_that(":focus-visible").map(it => (it, focus))
}

fn cards_that(state: Str) -> List<Spot> {
  ids = Window.find(".ice-card{state}", "id").map(found => found.0)
  river.spots.filter(spot => ids.has(stage.card_id(spot)))
}

// Gives the canvas a pixel for each of the screen's, and returns how many go to a unit of the
// layout.
fn fit(canvas: HTMLCanvasElement, shape: Layout) -> F64 {
  scale = F64(canvas.client_width) * window.device_pixel_ratio / shape.width
  width = (shape.width * scale).round().to_int_clamped(1, 8192)
  height = (shape.height * scale).round().to_int_clamped(1, 8192)
  if canvas.width != width { canvas.width = width }
  if canvas.height != height { canvas.height = height }
  scale
}
