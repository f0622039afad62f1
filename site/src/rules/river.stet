// The river is a grid of thickness cards. The sledge crosses its stretches in order, and each
// stretch has one card in every lane.

pub const stretch_count = 12
pub const lane_count = 6
pub const card_count = stretch_count * lane_count

pub const thinnest = 4
pub const thickest = 24

pub type Stretch = Int where 0 <= it < stretch_count
pub type Lane = Int where 0 <= it < lane_count
pub type Thickness = Int where thinnest <= it <= thickest

// Where a card lies.
pub data Spot { stretch: Stretch, lane: Lane }

// A spot's position in a list that has an item for each card.
pub fn Spot.index(self) -> Int { @stretch * lane_count + @lane }

pub fn Spot.at(index: Int) -> Spot {
  require 0 <= index < card_count
  claim result.index() == index

  Spot { stretch: index / lane_count, lane: index % lane_count }
}

pub const spots: List<Spot> = List.filled_by(card_count, index => Spot.at(index))

// A spot is named as on a map, by its lane's letter and its stretch's number.
pub fn Spot.name(self) -> Text { "{lane_letter(@lane)}{@stretch + 1}" }

pub fn lane_letter(lane: Lane) -> Text { "ABCDEF"[lane..lane + 1] }

// The sledge shifts by at most one lane with each stretch.
pub fn Spot.leads_to(self, later: Spot) -> Bool {
  @stretch < later.stretch and (@lane - later.lane).abs() <= later.stretch - @stretch
}

pub data River { cards: List<Thickness> } where cards.size == card_count

pub fn River.thickness(self, spot: Spot) -> Thickness { @cards[spot.index()] }

pub fn River.of(thickness_at: fn(Spot) -> Thickness) -> River {
  River { cards: List.filled_by(card_count, index => thickness_at(Spot.at(index))) }
}
