// The sledge, its bell and its horses, seen from the side and facing right.
import browser
import ../rules/team { Bell, Team }
import ./ink { Pen, at, disc, line, oval, polygon }
import ./layout { Point }

const coats: List<Text> = ["#8a4f2b", "#e9e0d2", "#4a332b", "#c27f3e", "#8f8f9b"]
const wood = "#5b3521"
const harness = "#d8382f"

// The ground is this far below the middle of the card.
pub const ground = 16.0

pub fn draw_sledge(pen: Pen, bell: Bell?) {
  at(pen, Point { x: -13.0, y: ground }, () => {
    oval(pen, 0.0, 1.0, 29.0, 4.5, "rgb(5 15 35 / 0.3)")
    for x in [-14.0, 12.0] { line(pen, [(x, 0.0), (x, -7.0)], 3.0, wood) }
    line(pen, [(-24.0, 0.0), (18.0, 0.0), (24.0, -3.0), (26.0, -9.0), (23.0, -13.0)], 3.0, harness)
    ink.block(pen, -22.0, -10.0, 42.0, 5.0, "#a9713f")
    if bell is some(carried) {
      size = 0.66 + F64(carried.weight) * 0.06
      pen.translate(-1.0, -10.0 - 35.0 * size)
      pen.scale(size, size)
      draw_bell(pen)
    }
  })
}

// It hangs from the origin, and is 35 units high.
pub fn draw_bell(pen: Pen) {
  pen.begin_path()
  pen.arc(0, 3.5, 3.5, 0, 6.3)
  ink.outline(pen, 2.2, "#a86f16")

  bronze = pen.create_linear_gradient(-18, 0, 18, 0)
  bronze.add_color_stop(0, "#c98a1c")
  bronze.add_color_stop(0.32, "#ffe9a0")
  bronze.add_color_stop(0.6, "#f0b232")
  bronze.add_color_stop(1, "#9c6412")
  pen.fill_style = bronze
  pen.begin_path()
  pen.move_to(-18, 35)
  pen.bezier_curve_to(-8, 27, -15, 6, 0, 6)
  pen.bezier_curve_to(15, 6, 8, 27, 18, 35)
  pen.close_path()
  pen.fill()
  ink.outline(pen, 1.0, "#6e450a")
  line(pen, [(-13.0, 29.5), (13.0, 29.5)], 1.2, "#8d5b10")
  line(pen, [(-9.0, 14.0), (9.0, 14.0)], 1.0, "#8d5b10")
}

// The horses stand abreast. `stride` goes round once for each step, and is 0 while they stand.
pub fn draw_team(pen: Pen, horses: Team, stride: F64, is_hitched: Bool) {
  for i in 0..horses {
    row = F64(i) - F64(horses - 1) / 2.0
    foot = Point { x: 33.0 - row * 5.5, y: ground + 1.0 + row * 7.5 }
    if is_hitched {
      line(pen, [(10.0, ground - 9.0), (foot.x + 7.0, foot.y - 19.0)], 1.2, wood)
    }

    at(
      pen,
      foot,
      () => draw_horse(pen, coats[i], if stride == 0.0 { 0.0 } else { stride + F64(i) }),
    )
  }
}

fn draw_horse(pen: Pen, coat: Str, stride: F64) {
  pen.scale(0.85, 0.85)
  oval(pen, 1.0, 0.0, 16.0, 2.5, "rgb(5 15 35 / 0.25)")
  swing = 5.0 * stride.sin()
  for (hip, reach) in [(-9.0, swing - 1.5), (-6.0, -swing), (6.0, swing), (9.0, 1.0 - swing)] {
    line(pen, [(hip, -17.0), (hip + reach * 0.7, -8.0), (hip + reach, -1.0)], 2.8, coat)
    disc(pen, hip + reach, -1.0, 1.7, "#241812")
  }

  pen.translate(0, -swing.abs() * 0.3)
  line(pen, [(-12.0, -22.0), (-16.5, -19.0), (-17.0 - swing * 0.4, -10.0)], 3.0, "#241812")
  oval(pen, 0.0, -19.0, 13.0, 6.8, coat)
  ink.outline(pen, 0.7, "rgb(20 10 5 / 0.5)")
  polygon(pen, [(3.0, -22.0), (12.0, -36.0), (18.0, -32.0), (12.5, -17.0)], coat)
  polygon(pen, [(12.0, -35.0), (13.5, -41.0), (16.0, -36.0)], coat)
  line(pen, [(15.0, -33.5), (22.0, -27.5)], 6.0, coat)
  line(pen, [(3.5, -25.0), (11.5, -36.0)], 2.6, "#241812")
  line(pen, [(6.0, -27.0), (13.0, -20.5)], 2.6, harness)
  disc(pen, 17.0, -33.0, 0.9, "#120b08")
}
