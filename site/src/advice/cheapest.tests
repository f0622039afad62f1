import ../rules/samples { at, by_way_of, straight }

test "with nothing to choose between, it goes straight down the middle" {
  expect cheapest(Tolls.of(_ => 5)) == straight(2)
}

test "it pays more early on to get to the only gap in a wall" {
  tolls = Tolls.of(spot => {
    if spot.stretch == 4 and spot != at("F5") { 1000 } else { spot.lane }
  })

  expect cheapest(tolls) == by_way_of("BCDEFEDCBAAA")
}
