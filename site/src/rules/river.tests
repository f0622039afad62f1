expect Spot { stretch: 0, lane: 0 }.name() == "A1"
expect Spot { stretch: 11, lane: 5 }.name() == "F12"

test "every spot has a place of its own in the list" (spot: Spot) {
  expect spots[spot.index()] == spot
}

test "a spot leads to the cone of cards ahead of it" {
  here = Spot { stretch: 9, lane: 1 }
  ahead = spots.filter(spot => here.leads_to(spot)).map(spot => spot.name())
  expect ahead.join(" ") == "A11 B11 C11 A12 B12 C12 D12"
}
