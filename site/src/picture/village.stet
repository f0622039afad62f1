// The things that stand on the banks. Each is drawn with the origin at the middle of its foot.
import browser
import ./ink { Pen, block, disc, oval, polygon, snow }

const shadow = "rgb(40 70 120 / 0.18)"
const lamplight = "#ffd36b"
const timber = "#43291f"

pub fn pine(pen: Pen) {
  oval(pen, 5.0, 0.0, 19.0, 4.0, shadow)
  block(pen, -2.5, -8.0, 5.0, 8.0, timber)
  for tier in 0..3 {
    (foot, half) = (-7.0 - F64(tier) * 12.0, 17.0 - F64(tier) * 4.0)
    polygon(pen, [(-half, foot), (0.0, foot - 22.0), (half, foot)], "#1f5650")
    polygon(pen, [(-half * 0.7, foot - 6.0), (0.0, foot - 22.0), (half * 0.3, foot - 13.0)], snow)
  }
}

pub fn house(pen: Pen, walls: Str, time: F64) {
  oval(pen, 5.0, 0.0, 34.0, 5.0, shadow)
  block(pen, 9.0, -48.0, 7.0, 18.0, "#5d4a48")
  block(pen, -22.0, -25.0, 44.0, 25.0, walls)
  polygon(pen, [(-28.0, -22.0), (-17.0, -42.0), (17.0, -42.0), (28.0, -22.0)], timber)
  polygon(pen, [(-28.0, -25.0), (-17.0, -44.0), (17.0, -44.0), (28.0, -25.0)], "white")
  block(pen, -15.0, -15.0, 9.0, 15.0, timber)
  block(pen, 3.0, -17.0, 11.0, 9.0, lamplight)
  smoke(pen, 12.5, -50.0, time)
}

// This is where the bell was cast, and its furnace is still alight.
pub fn foundry(pen: Pen, time: F64) {
  oval(pen, 5.0, 0.0, 48.0, 6.0, shadow)
  polygon(pen, [(-30.0, -30.0), (-27.0, -74.0), (-17.0, -74.0), (-14.0, -30.0)], "#7b4034")
  block(pen, -34.0, -32.0, 68.0, 32.0, "#94503e")
  polygon(pen, [(-40.0, -29.0), (-22.0, -52.0), (26.0, -52.0), (40.0, -29.0)], timber)
  polygon(pen, [(-40.0, -32.0), (-22.0, -54.0), (26.0, -54.0), (40.0, -32.0)], "white")
  oval(pen, 8.0, 4.0, 20.0, 5.0, "rgb(255 150 50 / {0.3 + 0.08 * (time * 7.0).sin()})")
  arch(pen, 8.0, 0.0, 24.0, 25.0, "#ff8f33")
  arch(pen, 8.0, 0.0, 13.0, 13.0 + 1.5 * (time * 9.0).sin(), lamplight)
  smoke(pen, -22.0, -77.0, time)
}

// The middle of the belfry's opening is this far above the church's foot.
pub const belfry_height = 88.0

pub fn church(pen: Pen) {
  oval(pen, 16.0, 0.0, 52.0, 7.0, shadow)
  block(pen, 14.0, -38.0, 42.0, 38.0, "#c2a987")
  polygon(pen, [(14.0, -36.0), (14.0, -58.0), (48.0, -58.0), (61.0, -36.0)], timber)
  polygon(pen, [(14.0, -39.0), (14.0, -60.0), (48.0, -60.0), (61.0, -39.0)], "white")
  for x in [30.0, 45.0] { arch(pen, x, -11.0, 7.0, 17.0, lamplight) }
  block(pen, -21.0, -112.0, 42.0, 112.0, "#dcc6a2")
  block(pen, -23.0, -68.0, 46.0, 4.0, "#b39a78")
  polygon(pen, [(-26.0, -111.0), (0.0, -152.0), (26.0, -111.0)], "#35596b")
  polygon(pen, [(-21.0, -119.0), (0.0, -152.0), (3.0, -132.0)], "white")
  disc(pen, 0.0, -154.0, 3.0, ink.gold)
  arch(pen, 0.0, 17.0 - belfry_height, 30.0, 36.0, "#1b2438")
  disc(pen, 0.0, -47.0, 6.0, lamplight)
  arch(pen, 0.0, 0.0, 16.0, 27.0, timber)
}

pub fn villager(pen: Pen, coat: Str, hop: F64) {
  oval(pen, 1.0, 0.0, 7.0, 2.0, shadow)
  pen.translate(0, -hop)
  polygon(pen, [(-5.5, 0.0), (-3.0, -14.0), (3.0, -14.0), (5.5, 0.0)], coat)
  disc(pen, 0.0, -17.0, 3.8, "#eebd98")
  polygon(pen, [(-4.5, -18.0), (0.0, -25.0), (4.5, -18.0)], coat)
}

fn arch(pen: Pen, x: F64, foot: F64, width: F64, height: F64, color: Str) {
  radius = width / 2.0
  pen.fill_style = color
  pen.begin_path()
  pen.round_rect(x - radius, foot - height, width, height, [radius, radius, 0.0, 0.0])
  pen.fill()
}

fn smoke(pen: Pen, x: F64, y: F64, time: F64) {
  for puff in 0..4 {
    age = (time * 0.22 + F64(puff) / 4.0).floor_mod(1.0)
    color = "rgb(120 135 165 / {(0.45 * (1.0 - age)).to_fixed(2)})"
    disc(pen, x + age * age * 16.0, y - age * 30.0, 2.5 + age * 6.0, color)
  }
}
