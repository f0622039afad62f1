// Colors, and short ways to draw the shapes that the picture is made of.
import browser
import math { tau }
import ./layout { Point }
import ./reader

pub type Pen = CanvasRenderingContext2D

pub const night = "#0c1a2e"
pub const snow = "#f3f8fd"
pub const gold = "#ffc94d"
pub const safe = "#57d69b"
pub const wary = "#ffab4a"
pub const danger = "#ff6b62"

pub data Color { red: F64, green: F64, blue: F64 }
pub Color is vector

pub fn rgb(red: Int, green: Int, blue: Int) -> Color {
  Color { red: F64(red), green: F64(green), blue: F64(blue) }
}

pub fn Color.css(self) -> Text { "rgb({@red.round()} {@green.round()} {@blue.round()})" }

// The color that is this far from 0 to 1 along a row of evenly spaced ones.
pub fn along(colors: [Color], share: F64) -> Color {
  position = share.clamp(0.0, 1.0) * F64(colors.size - 1)
  before = position.floor().to_int_clamped(0, colors.size - 2)
  colors[before] + (colors[before + 1] - colors[before]) * (position - F64(before))
}

// A number from 0 to 1 that looks random, but is the same in every frame.
pub fn scatter(index: Int, salt: Int = 0) -> F64 {
  ((F64(index) * 127.1 + F64(salt) * 311.7 + 1.0).sin() * 43758.5453).floor_mod(1.0)
}

// Draws with the origin moved to a point, and then puts the pen back as it was.
pub fn at(pen: Pen, origin: Point, draw: fn()) {
  pen.save()
  pen.translate(origin.x, origin.y)
  draw()
  pen.restore()
}

pub fn disc(pen: Pen, x: F64, y: F64, radius: F64, color: Str) {
  oval(pen, x, y, radius, radius, color)
}

pub fn oval(pen: Pen, x: F64, y: F64, across: F64, down: F64, color: Str) {
  pen.fill_style = color
  pen.begin_path()
  pen.ellipse(x, y, across, down, 0, 0, tau)
  pen.fill()
}

pub fn block(pen: Pen, x: F64, y: F64, width: F64, height: F64, color: Str) {
  pen.fill_style = color
  pen.fill_rect(x, y, width, height)
}

// A rounded box around the origin. Its path is left in the pen, to be outlined or clipped to.
pub fn tile(pen: Pen, width: F64, height: F64, color: Str) {
  pen.fill_style = color
  pen.begin_path()
  pen.round_rect(-width / 2.0, -height / 2.0, width, height, 8.0)
  pen.fill()
}

pub fn outline(pen: Pen, width: F64, color: Str) {
  pen.stroke_style = color
  pen.line_width = width
  pen.line_cap = :round
  pen.line_join = :round
  pen.stroke()
}

pub fn line(pen: Pen, corners: [(F64, F64)], width: F64, color: Str) {
  path_through(pen, corners)
  outline(pen, width, color)
}

pub fn polygon(pen: Pen, corners: [(F64, F64)], color: Str) {
  path_through(pen, corners)
  pen.fill_style = color
  pen.fill()
}

fn path_through(pen: Pen, corners: [(F64, F64)]) {
  pen.begin_path()
  for (x, y) in corners { pen.line_to(x, y) }
}

// All that's written on the canvas goes through here, so that the tests can read it.
pub fn write(pen: Pen, text: Str, x: F64, y: F64, size: F64, color: Str) {
  use_font(pen, size)
  pen.fill_style = color
  reader.write(pen, text, x, y)
}

// Draws without touching these words, whose middle is `y` below the origin.
pub fn around_words(pen: Pen, text: Str, y: F64, size: F64, draw: fn()) {
  use_font(pen, size)
  extent = pen.measure_text(text)

  // However small the picture is, a couple of the canvas's pixels stay clear.
  room = max(3.0, 2.5 / pen.get_transform().d)
  (left, right) = (extent.actual_bounding_box_left + room, extent.actual_bounding_box_right + room)
  (above, below) =
    (extent.actual_bounding_box_ascent + room, extent.actual_bounding_box_descent + room)
  pen.save()
  pen.begin_path()
  pen.rect(-100, -100, 200, 200)
  pen.round_rect(-left, y - above, left + right, above + below, 3.0)
  pen.clip(:evenodd)
  draw()
  pen.restore()
}

const tag_size = 11.5

// Words on a pill, which can be read over anything.
pub fn tag(pen: Pen, text: Str, center: Point, background: Str, color: Str = night) {
  at(pen, center, () => {
    tile(pen, tag_width(pen, text), 17.0, background)
    write(pen, text, 0.0, 0.5, tag_size, color)
  })
}

pub fn tag_width(pen: Pen, text: Str) -> F64 { width_of(pen, text, tag_size) + 10.0 }

// The size to write these words at, which is less than `size` if they wouldn't fit in the room.
pub fn size_to_fit(pen: Pen, text: Str, size: F64, room: F64) -> F64 {
  size * min(room / width_of(pen, text, size), 1.0)
}

fn width_of(pen: Pen, text: Str, size: F64) -> F64 {
  use_font(pen, size)
  pen.measure_text(text).width
}

fn use_font(pen: Pen, size: F64) {
  pen.font = "700 {size}px system-ui, sans-serif"
  pen.text_align = :center
  pen.text_baseline = :middle
}
