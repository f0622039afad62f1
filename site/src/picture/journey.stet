// The sledge in its place on the river, and what it has done to the ice.
import browser
import math { tau }
import ../rules/ice { creak_margin }
import ../words
import ./cards
import ./ink { Pen, at, scatter }
import ./layout { Layout, Point }
import ./motion { Motion }
import ./scene { Scene }
import ./scenery
import ./sledge
import ./timber
import ./village

// The runners' tracks go under the cards, as the route does.
pub fn draw_tracks(pen: Pen, scene: Scene) {
  points = scene.chart.trail.map(visit => scene.layout.center(visit.spot))
  ink.line(pen, points.map(point => (point.x, point.y)), 8.0, trail_color(scene))
}

// Gold is kept for the route ahead, until there is none.
fn trail_color(scene: Scene) -> Str {
  if scene.revealed is none { ink.snow } else { ink.gold }
}

pub fn draw_damage(pen: Pen, scene: Scene) {
  layout = scene.layout
  for visit in scene.chart.trail {
    at(pen, layout.center(visit.spot), () => {
      ink.tile(pen, layout.card_width(), layout.card_height(), "transparent")
      ink.outline(pen, 3.0, trail_color(scene))
      pen.clip()

      // It creaked, or is known to have had as little to spare once its planks were taken up.
      came_close = scene.chart.clue(visit.spot).most <= visit.worst.total() + creak_margin
      if came_close and scene.revealed is none { draw_cracks(pen, layout, visit.spot.index()) }
    })
  }
}

// They run in from the edges. The pen holds the card's outline, and the middle is cut out of that
// to leave its number clear.
fn draw_cracks(pen: Pen, layout: Layout, seed: Int) {
  (across, down) = (layout.card_width() * 0.22 + 13.0, layout.card_height() * 0.11 + 6.5)
  pen.round_rect(-across, -down, 2.0 * across, 2.0 * down, 4.0)
  pen.clip(:evenodd)
  for crack in 0..7 {
    corners = List.filled_by(4, bend => {
      angle = (F64(crack) + 0.55 * scatter(seed + bend, crack)) / 7.0 * tau
      reach = 19.0 + F64(bend) * 8.0
      (reach * angle.cos() * 1.45, reach * angle.sin() * 0.85)
    })

    ink.line(pen, corners, 2.6, "rgb(10 25 50 / 0.5)")
    ink.line(pen, corners, 1.0, "white")
  }
}

pub fn draw_travelers(pen: Pen, scene: Scene, motion: Motion) {
  place = motion.sledge else return
  at(pen, place, () => {
    size = if scene.layout == :wide { 0.92 } else { 0.76 }

    // On the right of a tall picture, the team faces left to stay inside it.
    is_mirrored = scene.layout == :tall and place.x > 260.0
    pen.scale(if is_mirrored { -size } else { size }, size)
    if scene.chart.fate == :sunk and motion.since_end > 0.0 {
      draw_sinking(pen, scene, motion.since_end)
    } else {
      // The horses' heads would otherwise reach the next card's number.
      pen.translate(-6.0, 0)
      is_unloaded = scene.chart.fate == :delivered and motion.since_end > 0.0
      sledge.draw_sledge(pen, if is_unloaded { none } else { scene.chart.bell })
      sledge.draw_team(pen, scene.horses(), motion.stride, true)
    }
  })

  if scene.chart.fate == :delivered and motion.since_end > 0.0 {
    draw_ringing(pen, scene, place, motion.since_end)
  }
}

// The sledge hides its card, so a tag says what is known about that. Its color is a warning if the
// chosen team might be too heavy to hitch there.
pub fn draw_underfoot(pen: Pen, scene: Scene) {
  here = scene.chart.underfoot() else return
  (text, place) = underfoot_tag(pen, scene) else return
  clue = scene.chart.clue(here.spot)
  color = match clue.verdict(scene.chart.burden(here.spot, scene.horses())) {
    :holds => ink.snow
    :unsure => ink.wary
    :breaks => ink.danger
  }

  ink.tag(pen, text, place, color)
}

// That tag's words and its middle. It's longer than a card, so it keeps back from the next stretch,
// whose cards have bands and tags of their own.
pub fn underfoot_tag(pen: Pen, scene: Scene) -> (Text, Point)? {
  here = try scene.chart.underfoot()
  text = "{words.clue_label(scene.chart.clue(here.spot))}, strain {here.strain}"
  (layout, half) = (scene.layout, ink.tag_width(pen, text) / 2.0)
  center = layout.center(here.spot)
  place = match layout {
    :wide => center + Point { x: min(layout.cell_width / 2.0 - half, 0.0), y: 40.0 }
    :tall => Point { x: center.x.clamp(64.0, layout.width - 64.0), y: center.y - 33.0 }
  }

  (text, place)
}

// The card that the sledge ended on is hidden, so its thickness and its margin go on tags.
pub fn draw_last_margin(pen: Pen, scene: Scene) {
  here = scene.chart.underfoot() else return
  margin = scene.margins.last() else return
  (center, half) = (scene.layout.center(here.spot), scene.layout.card_height() / 2.0)
  cards.draw_number_tag(pen, margin.thickness, center + Point { x: 8.0, y: 6.0 - half })
  text = words.spare(margin.spare)
  x = min(center.x, scene.layout.width - ink.tag_width(pen, text) / 2.0)
  color = cards.closeness_color(words.closeness(margin.spare))
  ink.tag(pen, text, Point { x, y: center.y + half - 2.0 }, color)
}

// The traces are cut in time, so the horses always get away.
fn draw_sinking(pen: Pen, scene: Scene, seconds: F64) {
  draw_open_water(pen, seconds)
  if scene.chart.underfoot() is some(here) and scene.chart.planks.has(here.spot) {
    timber.draw_wreckage(pen)
  }

  depth = min(seconds * seconds * 9.0, 22.0)
  pen.save()
  pen.begin_path()
  pen.rect(-60, -70, 120, 70.0 + sledge.ground)
  pen.clip()
  pen.translate(min(seconds * 9.0, 13.0), depth)
  pen.rotate(-min(seconds * 0.25, 0.4))
  sledge.draw_sledge(pen, scene.chart.bell)
  pen.restore()

  pen.global_alpha = (2.0 - seconds).clamp(0.0, 1.0)
  pen.translate(min(seconds, 2.0) * 60.0, 0)
  sledge.draw_team(pen, scene.horses(), seconds * 20.0, false)
}

fn draw_open_water(pen: Pen, seconds: F64) {
  opened = min(seconds * 5.0, 1.0)
  edge = List.filled_by(18, corner => {
    angle = F64(corner) / 18.0 * tau
    reach = opened * (34.0 - 9.0 * F64(corner % 2) + 9.0 * scatter(corner))
    (reach * angle.cos(), 4.0 + reach * angle.sin() * 0.8)
  })

  ink.polygon(pen, edge, "#04101f")
  pen.close_path()
  ink.outline(pen, 2.0, ink.snow)
  for ring in 0..2 {
    age = (seconds * 0.5 + F64(ring) * 0.5).floor_mod(1.0)
    ink.oval(pen, 0.0, 14.0, 8.0 + age * 18.0, 2.0 + age * 6.0, "transparent")
    ink.outline(pen, 1.2, "rgb(150 200 240 / {(1.0 - age).to_fixed(2)})")
  }

  if seconds > 1.0 { return }
  for drop in 0..24 {
    x = (scatter(drop, 7) - 0.5) * 130.0 * seconds
    y = 10.0 - (110.0 + 110.0 * scatter(drop, 8)) * seconds + 190.0 * seconds * seconds
    ink.disc(pen, x, y, 3.2 * (1.0 - seconds), "#d6eeff")
  }
}

// The bell is hoisted from the sledge to the belfry in a second, and then swings there.
fn draw_ringing(pen: Pen, scene: Scene, from: Point, seconds: F64) {
  belfry = scenery.church_foot(scene.layout) - Point { y: village.belfry_height + 14.0 }
  start = from + Point { x: -14.0, y: -28.0 }
  hoisted = min(seconds, 1.0)
  ringing = seconds - hoisted
  at(pen, start + (belfry - start) * (hoisted * (2.0 - hoisted)), () => {
    for ring in 0..3 {
      age = (ringing * 0.55 - F64(ring) / 3.0) % 1.0
      if age <= 0.0 { continue }
      ink.disc(pen, 0.0, 14.0, 22.0 + age * 56.0, "transparent")
      ink.outline(pen, 3.0, "rgb(255 190 50 / {(0.9 * (1.0 - age)).to_fixed(2)})")
    }

    pen.rotate(0.45 * (ringing * 3.4).sin())
    pen.scale(1.0 - 0.25 * hoisted, 1.0 - 0.25 * hoisted)
    ink.disc(pen, 0.0, 36.0, 3.5, "#b9821f")
    sledge.draw_bell(pen)
  })
}
