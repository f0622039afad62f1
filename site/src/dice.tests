test "a die is drawn with as many pips as it rolled, each in a place of its own" {
  for die in 1..=6 { expect Set.of(pips_of(die)).size == die }
}
