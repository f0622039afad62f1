// A copy of a small part of the canvas, by which the reader tells what has been painted there.
import browser

// The pixels are in rows, with four bytes to each. Words that are tilted don't reach the corners of
// their box, and `lean` is how many pixels short of an edge that may leave them.
pub type Patch { left: Int, top: Int, width: Int, height: Int, lean: Int, pixels: List<u8> = [] }

// A patch reaches this many pixels beyond its words.
const clearance = 1

// The edge of a letter may be too faint to count for this many pixels.
const blur = 3

// A change of a color's byte by no more than this is too faint to see.
const faint = 16

// Where these words would go, with the pen as it is.
pub fn Patch.under(pen: CanvasRenderingContext2D, text: Str, x: F64, y: F64) -> Patch {
  (extent, to) = (pen.measure_text(text), pen.get_transform())
  var across = List<F64>(), down = List<F64>()
  for side in [x - extent.actual_bounding_box_left, x + extent.actual_bounding_box_right] {
    for level in [y - extent.actual_bounding_box_ascent, y + extent.actual_bounding_box_descent] {
      across.push(to.a * side + to.c * level + to.e)
      down.push(to.b * side + to.d * level + to.f)
    }
  }

  (left, width) = span(across)
  (top, height) = span(down)
  lean = (to.b.abs() * extent.width).ceil().to_int_clamped(0, width)
  Patch { left, top, width, height, lean }.again(pen)
}

// The first pixel and the number of pixels that it takes to hold these places.
fn span(places: [F64]) -> (Int, Int) {
  pixels = places.map(place => place.round().to_int() else panic("words are off the canvas"))
  (some(first), some(last)) = (pixels.min(), pixels.max()) else panic("words have corners")
  (first - clearance, last - first + 2 * clearance)
}

// The same part of the canvas, as it is now.
pub fn Patch.again(self, pen: CanvasRenderingContext2D) -> Patch {
  Patch { ..self, pixels: pen.get_image_data(@left, @top, @width, @height).data.list() }
}

pub fn Patch.differs_from(self, earlier: Patch) -> Bool { not @changes(earlier).is_empty() }

pub fn Patch.is_marked_to_its_edges(self, earlier: Patch) -> Bool {
  (marks, border) = (@changes(earlier), clearance + blur + @lean)
  marks.any(((column, _)) => column < border)
    and marks.any(((column, _)) => column >= @width - border)
    and marks.any(((_, row)) => row < border)
    and marks.any(((_, row)) => row >= @height - border)
}

// The column and row of each byte that has changed enough to see.
fn Patch.changes(self, earlier: Patch) -> List<(Int, Int)> {
  var found = List<(Int, Int)>()
  for i, byte in @pixels {
    if (Int(byte) - earlier.pixels[i]).abs() > faint {
      found.push((i / 4 % @width, i / 4 / @width))
    }
  }

  found
}
