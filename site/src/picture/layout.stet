// Where things go in the picture. The sledge crosses a wide one from left to right, and a tall one
// from top to bottom.
import ../rules/river { Spot }

pub data Point { x: F64 = 0.0, y: F64 = 0.0 }
pub Point is vector

// Each card lies in a cell, and (left, top) is the corner of the first.
pub table Layout | width: F64 | height: F64 | cell_width: F64 | cell_height: F64 | left: F64
    | top: F64 {
  wide | 1280.0 | 500.0 | 80.0 | 77.0 | 160.0 | 27.0
  tall | 420.0  | 964.0 | 64.0 | 54.0 | 26.0  | 128.0
}

// Whole numbers give the middle of a card. Stretch -1 is the near bank, and 12 the far one.
pub fn Layout.point(self, stretch: F64, lane: F64) -> Point {
  (column, row) = if self == :wide { (stretch, lane) } else { (lane, stretch) }
  Point { x: @left + (column + 0.5) * @cell_width, y: @top + (row + 0.5) * @cell_height }
}

pub fn Layout.center(self, spot: Spot) -> Point { @point(F64(spot.stretch), F64(spot.lane)) }

// Where the sledge stands before it sets out, and once it has arrived.
pub fn Layout.near_bank(self) -> Point {
  @point(if self == :wide { -1.7 } else { -1.75 }, 2.55)
}

pub fn Layout.far_bank(self) -> Point {
  @point(if self == :wide { 12.5 } else { 12.7 }, 2.65)
}

const card_gap = 7.0

pub fn Layout.card_width(self) -> F64 { @cell_width - card_gap }
pub fn Layout.card_height(self) -> F64 { @cell_height - card_gap }
