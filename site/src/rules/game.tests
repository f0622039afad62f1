import ./samples { at, by_way_of, river_of, straight }

test "a hole shows one card, and costs more far from the sledge" {
  var game = Game(river_of(20, [("B3", 7), ("B4", 9)]), :church)
  game.drill(at("B3"))
  expect game.chart.clue(at("B3")) == Clue.exactly(7) and game.chart.coins == 11
  expect game.chart.clue(at("B4")).is_blank()
  game.drill(at("B4"))
  expect game.chart.clue(at("B4")) == Clue.exactly(9) and game.chart.coins == 9
}

test "a card can't be drilled twice, or on credit" {
  var game = Game(river_of(20), :church)
  for name in ["A1", "A9", "B9", "C9", "D9", "E9"] { game.drill(at(name)) }
  expect game.drill(at("A1")) fails Refusal.already_known
  expect game.drill(at("F9")) fails Refusal.too_poor
  game.drill(at("F1"))
  expect game.chart.coins == 0 and game.revealed() is none
}

const lane_a = straight(0)

// Hauls along lane A, once for each roll.
fn after_hauls(take river: River, rolls: [List<team.Die>]) -> Game {
  var game = Game(river, :church)
  for dice in rolls { _ = game.haul(Roll { dice }, lane_a) }
  game
}

test "the sledge follows the route for a stretch per four pips, and strains only where it stops" {
  var game = Game(river_of(20), :church)
  moments = game.haul(Roll { dice: [6, 5, 4] }, by_way_of("BCDDDDDDDDDD"))
  visits = game.chart.trail.map(visit => "{visit.spot.name()}:{visit.strain}")
  expect visits == ["B1:0", "C2:0", "D3:2"]
  expect moments.map(moment => moment.trail.size) == [0, 1, 2, 3, 3]
  expect game.chart.clue(at("C2")).least == 15 and game.chart.clue(at("D3")).least == 17
}

test "a card as thick as the load can be passed over, but not stopped on" {
  river = river_of(20, [("A2", 12)])
  expect after_hauls(river, [[4, 4, 4]]).chart.fate == :crossing
  expect after_hauls(river, [[4, 4, 3]]).chart.fate == :sunk
}

test "the sledge sinks at the first card that is too thin, and goes no further" {
  game = after_hauls(river_of(20, [("A2", 11)]), [[6, 6, 6]])
  expect game.chart.fate == :sunk and game.chart.trail.size == 2
  expect game.revealed() == river_of(20, [("A2", 11)])
}

test "strain adds up while the sledge is stuck" {
  expect after_hauls(river_of(12), [[4], [1]]).chart.fate == :crossing
  expect after_hauls(river_of(12), [[4], [1], [1]]).chart.fate == :sunk
}

test "a larger team can break the strained ice that it's hitched on" {
  expect after_hauls(river_of(20, [("A1", 14)]), [[4], [6, 6, 6]]).chart.fate == :crossing
  game = after_hauls(river_of(20, [("A1", 13)]), [[4], [6, 6, 6]])
  expect game.chart.fate == :sunk and game.chart.trail.size == 1
  expect game.chart.trail[0].worst == Burden { load: 12, strain: 2 }
}

test "the thaw comes after the sixth haul, unless that one reaches the bank" {
  five_days: List<List<team.Die>> = List.filled(5, [4, 4])
  expect after_hauls(river_of(20), five_days).chart.fate == :crossing
  expect after_hauls(river_of(20), five_days + [[6, 5]]).chart.fate == :thawed
  expect after_hauls(river_of(20), five_days + [[6, 6]]).chart.fate == :delivered
}

test "a day that's lost on the near bank strains nothing" {
  game = after_hauls(river_of(4), [[3]])
  expect game.chart == Chart { bell: :church, days_used: 1 }
}

test "the sledge can't jump to another route, or drill where it can't go" {
  var game = after_hauls(river_of(20), [[4, 4]])
  expect game.haul(Roll { dice: [4] }, straight(1)) fails Refusal.out_of_reach
  expect game.drill(at("A1")) fails Refusal.out_of_reach
  expect game.drill(at("C3")) fails Refusal.out_of_reach
  game.drill(at("A2"))
  game.drill(at("B5"))
  expect game.chart.coins == 10
}

test "nothing more can be done once it's over" {
  var game = after_hauls(river_of(4), [[4]])
  expect game.haul(Roll { dice: [4] }, lane_a) fails Refusal.over
  expect game.drill(at("A2")) fails Refusal.over
}
