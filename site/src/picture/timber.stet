// Planks, on a card whose middle is the origin.
import browser
import ../rules/river { Spot }
import ./ink { Pen, at, scatter }
import ./layout { Layout, Point }

const shades: List<Text> = ["#d2a56d", "#c4935a", "#dab27c"]
const grain = "rgb(110 66 28 / 0.45)"
const edge = "#5b3521"

// The ice shows in a gap this wide between two planks.
const gap = 3.0

pub fn draw_planks(pen: Pen, layout: Layout, spot: Spot) {
  pitch = (layout.card_height() - 4.0) / F64(shades.size)
  length = layout.card_width() - 8.0
  for i, shade in shades {
    shift = if i % 2 == 0 { -1.5 } else { 1.5 }
    at(pen, Point { x: shift, y: (F64(i) - 1.0) * pitch }, () => {
      draw_plank(pen, length, pitch - gap, shade, spot.index() * shades.size + i)
    })
  }
}

// A card that can take planks is framed by a scrap of timber in each corner, apart from those that
// a band's words reach into.
pub fn draw_corners(pen: Pen, layout: Layout, has_band: Bool) {
  (x, y) = (layout.card_width() / 2.0, layout.card_height() / 2.0)
  ink.tile(pen, layout.card_width(), layout.card_height(), "transparent")
  ink.outline(pen, 2.0, shades[0])
  pen.clip()
  for across in [-1.0, 1.0] {
    for down in [-1.0, 1.0] {
      if has_band and down > 0.0 { continue }
      corner = [(x, y), (x - 11.0, y), (x, y - 11.0)]
      ink.polygon(pen, corner.map(it => (it.0 * across, it.1 * down)), shades[0])
    }
  }
}

// What's left of them lies at the sides of the open water, where the sledge went through.
pub fn draw_wreckage(pen: Pen) {
  for i, (x, tilt) in [(-27.0, 1.25), (29.0, 1.9)] {
    at(pen, Point { x, y: 2.0 }, () => {
      pen.rotate(tilt)
      draw_plank(pen, 34.0, 11.0, shades[i], i)
    })
  }
}

fn draw_plank(pen: Pen, length: F64, breadth: F64, shade: Str, seed: Int) {
  (end, side) = (length / 2.0, breadth / 2.0)
  ink.polygon(pen, [(-end, -side), (end, -side), (end, side), (-end, side)], shade)
  pen.close_path()
  ink.outline(pen, 1.0, edge)
  for streak, level in [-0.5, 0.0, 0.5] {
    (from, y) = (7.0 - end + scatter(seed, streak) * length * 0.3, level * side)
    ink.line(
      pen,
      [(from, y), (from + length * 0.2, y - 0.8), (from + length * 0.45, y + 0.4)],
      0.8,
      grain,
    )
  }

  for x in [3.5 - end, end - 3.5] {
    for y in [-0.45 * side, 0.45 * side] { ink.disc(pen, x, y, 1.0, edge) }
  }
}
