// The thickness cards, face down and face up.
import browser
import math { pi }
import ../rules/river { Spot }
import ../words
import ./ink { Color, Pen, at, rgb }
import ./layout { Point }
import ./motion { Motion }
import ./scene { Scene }
import ./timber

// From the thinnest ice to the thickest. A card's back is tinted by the ferryman's guess at it.
const face_colors: List<Color> = [
  rgb(52, 40, 84), rgb(66, 104, 160), rgb(166, 214, 236), rgb(255, 255, 255),
]

const back_colors: List<Color> = [
  rgb(58, 28, 58), rgb(48, 48, 96), rgb(40, 92, 142), rgb(52, 140, 178), rgb(96, 186, 208),
]

pub fn face_color(thickness: Int) -> Text { ink.along(face_colors, share(F64(thickness))).css() }

fn number_color(thickness: Int) -> Str {
  if thickness < 15 { ink.snow } else { ink.night }
}

fn share(thickness: F64) -> F64 { (thickness - 6.0) / 17.0 }

pub fn draw(pen: Pen, scene: Scene, motion: Motion) {
  for i, spot in river.spots {
    at(pen, scene.layout.center(spot), () => {
      if scene.chart.fate == :thawed and not scene.has_visited(spot) {
        drift(pen, i, motion, scene.chart.planks.has(spot))
      }

      flip = motion.flips[i]
      pen.global_alpha = dealt_share(spot, motion)
      pen.scale((flip * pi).cos().abs(), 1.0 + 0.12 * (flip * pi).sin())

      // The rope would otherwise show through the dimmed card, behind its number.
      if scene.is_too_far_for_planks(spot) {
        ink.tile(pen, scene.layout.card_width(), scene.layout.card_height(), ink.night)
      }

      pen.global_alpha = pen.global_alpha * scene.brightness(spot)
      if flip > 0.5 and scene.face(spot) is some(thickness) {
        draw_face(pen, scene, spot, thickness)
      } else {
        draw_back(pen, scene, spot)
      }
    })
  }
}

pub type Ring = thin | bold

// A bold ring has a color of its own, and dark edges that part it from the cards' outlines.
pub fn draw_ring(pen: Pen, scene: Scene, spot: Spot, ring: Ring) {
  at(pen, scene.layout.center(spot), () => {
    ink.tile(pen, scene.layout.cell_width - 2.0, scene.layout.cell_height - 2.0, "transparent")
    if ring == :bold {
      ink.outline(pen, 12.0, ink.night)
      ink.outline(pen, 6.0, "#ff8df8")
    } else {
      ink.outline(pen, 2.5, "white")
    }
  })
}

// In the thaw, the cards come loose and bob on the water. One that has planks stays level.
fn drift(pen: Pen, index: Int, motion: Motion, is_planked: Bool) {
  looseness = min(motion.since_end / 3.0, 1.0)
  sway = motion.time * 1.1 + ink.scatter(index) * 9.0
  pen.translate(2.5 * looseness * sway.cos(), 3.0 * looseness * sway.sin())
  if not is_planked { pen.rotate(0.13 * looseness * (sway * 0.6).sin()) }
  pen.scale(1.0 - 0.2 * looseness, 1.0 - 0.2 * looseness)
}

// The cards are laid down in a wave from the near bank.
fn dealt_share(spot: Spot, motion: Motion) -> F64 {
  (motion.time * 4.0 - F64(spot.stretch) * 0.18 - F64(spot.lane) * 0.06).clamp(0.0, 1.0)
}

fn draw_back(pen: Pen, scene: Scene, spot: Spot) {
  (width, height) = (scene.layout.card_width(), scene.layout.card_height())
  guess = scene.belief.guess(spot)
  ink.tile(pen, width, height, ink.along(back_colors, share(guess.mean)).css())
  ink.outline(pen, 1.0, "rgb(200 230 255 / 0.35)")
  ink.tile(pen, width - 9.0, height - 9.0, "transparent")
  ink.outline(pen, 1.0, "rgb(200 230 255 / 0.14)")

  if scene.is_under_sledge(spot) { return draw_any_planks(pen, scene, spot) }
  clue = scene.chart.clue(spot)
  if not clue.is_blank() {
    draw_figure(pen, scene, spot, words.clue_label(clue), 0.0, width * 0.14 + 6.0, ink.snow)
  } else if words.guess_at(scene.belief, spot) is some(thickness) {
    draw_figure(pen, scene, spot, "{thickness}?", 0.0, 17.0, "rgb(235 246 255 / 0.8)")
  } else if scene.chart.planks.has(spot) {
    timber.draw_planks(pen, scene.layout, spot)
  } else {
    draw_snowflake(pen, height * 0.21)
  }
}

fn draw_any_planks(pen: Pen, scene: Scene, spot: Spot) {
  if scene.chart.planks.has(spot) { timber.draw_planks(pen, scene.layout, spot) }
}

// Planks are cut away round the figure. They're painted after it, so the reader can check that.
fn draw_figure(pen: Pen, scene: Scene, spot: Spot, text: Str, y: F64, size: F64, color: Str) {
  ink.write(pen, text, 0.0, y, size, color)
  if scene.chart.planks.has(spot) {
    ink.around_words(pen, text, y, size, () => timber.draw_planks(pen, scene.layout, spot))
  }
}

fn draw_snowflake(pen: Pen, radius: F64) {
  pen.begin_path()
  for _ in 0..6 {
    pen.rotate(pi / 3.0)
    pen.move_to(0, 0)
    pen.line_to(0, radius)
    pen.move_to(-radius * 0.22, radius * 0.82)
    pen.line_to(0, radius * 0.58)
    pen.line_to(radius * 0.22, radius * 0.82)
  }

  ink.outline(pen, 1.3, "rgb(200 230 255 / 0.3)")
}

fn draw_face(pen: Pen, scene: Scene, spot: Spot, thickness: Int) {
  (width, height) = (scene.layout.card_width(), scene.layout.card_height())
  ink.tile(pen, width, height, face_color(thickness))
  ink.outline(pen, 1.0, "rgb(255 255 255 / 0.6)")
  if scene.is_under_sledge(spot) { return draw_any_planks(pen, scene, spot) }
  pen.clip()
  band = caption(scene, spot)
  draw_figure(
    pen,
    scene,
    spot,
    "{thickness}",
    if band is none { 1.0 } else { -height / 14.0 },
    height * 0.3 + 7.0,
    number_color(thickness),
  )
  if scene.chart.holes.has(spot) {
    inset = height / 7.0
    draw_hole(pen, Point { x: inset - width / 2.0, y: inset - height / 2.0 })
  }

  if band is some((text, color)) {
    ink.block(pen, -width / 2.0, height / 2.0 - 17.0, width, 17.0, color)
    size = ink.size_to_fit(pen, text, width * 0.08 + 4.6, width - 11.0)
    ink.write(pen, text, 0.0, height / 2.0 - 10.0, size, ink.night)
  }
}

// A card's number on a scrap of its face, which can be read over anything.
pub fn draw_number_tag(pen: Pen, thickness: Int, center: Point) {
  at(pen, center, () => {
    ink.tile(pen, 36.0, 24.0, face_color(thickness))
    ink.outline(pen, 1.5, ink.snow)
    ink.write(pen, "{thickness}", 0.0, 1.0, 19.0, number_color(thickness))
  })
}

// The words and the color of the band along the foot of a card.
fn caption(scene: Scene, spot: Spot) -> (Text, Text)? {
  if scene.margins.first_where(it => it.spot == spot) is some(margin) {
    return (words.spare(margin.spare), closeness_color(words.closeness(margin.spare)))
  }

  footing = try words.footing(scene.chart, spot, scene.horses())
  (footing.label, footing_color(footing))
}

pub table closeness_color(closeness: words.Closeness) -> Str {
  :easy   => ink.safe
  :close  => ink.wary
  :broken => ink.danger
}

table footing_color(footing: words.Footing) -> Str {
  :firm     => ink.safe
  :passable => ink.wary
  :rotten   => ink.danger
}

fn draw_hole(pen: Pen, center: Point) {
  ink.disc(pen, center.x, center.y, 4.0, ink.night)
  ink.outline(pen, 1.5, ink.snow)
}
