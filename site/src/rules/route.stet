import ./river { Lane, Spot, Stretch, stretch_count }

// A way from bank to bank. It has a lane for each stretch, and never jumps a lane.
pub data Route { lanes: List<Lane> } where lanes.size == stretch_count and is_unbroken(lanes)

pub fn is_unbroken(lanes: [Lane]) -> Bool {
  claim result == (every i in 1..lanes.size { -1 <= lanes[i] - lanes[i - 1] <= 1 })

  for i in 1..lanes.size {
    if (lanes[i] - lanes[i - 1]).abs() > 1 { return false }
  }

  true
}

pub fn Route.spot(self, stretch: Stretch) -> Spot { Spot { stretch, lane: @lanes[stretch] } }

pub fn Route.passes(self, spot: Spot) -> Bool { @lanes[spot.stretch] == spot.lane }
