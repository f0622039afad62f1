import ./samples { at, by_way_of, river_of, straight }

test "a hole shows one card, and costs more far from the sledge" {
  var game = Game(river_of(20, [("B3", 7), ("B4", 9)]), :church)
  game.drill(at("B3"))
  expect game.chart.clue(at("B3")) == Clue.exactly(7) and game.chart.coins == 11
  expect game.chart.clue(at("B4")).is_blank()
  game.drill(at("B4"))
  expect game.chart.clue(at("B4")) == Clue.exactly(9) and game.chart.coins == 9
}

test "a card can't be drilled twice, or on credit" {
  var game = Game(river_of(20), :church)
  for name in ["A1", "A9", "B9", "C9", "D9", "E9"] { game.drill(at(name)) }
  expect game.drill(at("A1")) fails Refusal.already_known
  expect game.drill(at("F9")) fails Refusal.too_poor_for_a_hole
  game.drill(at("F1"))
  expect game.chart.coins == 0 and game.revealed() is none
}

const lane_a = straight(0)

// Hauls along lane A, once for each roll.
fn after_hauls(take river: River, rolls: [List<team.Die>]) -> Game {
  var game = Game(river, :church)
  for dice in rolls { _ = game.haul(Roll { dice }, lane_a) }
  game
}

test "the sledge follows the route for a stretch per four pips, and strains only where it stops" {
  var game = Game(river_of(20), :church)
  moments = game.haul(Roll { dice: [6, 5, 4] }, by_way_of("BCDDDDDDDDDD"))
  visits = game.chart.trail.map(visit => "{visit.spot.name()}:{visit.strain}")
  expect visits == ["B1:0", "C2:0", "D3:2"]
  expect moments.map(moment => moment.trail.size) == [0, 1, 2, 3, 3]
  expect game.chart.clue(at("C2")).least == 15 and game.chart.clue(at("D3")).least == 17
}

test "a card as thick as the load can be passed over, but not stopped on" {
  river = river_of(20, [("A2", 12)])
  expect after_hauls(river, [[4, 4, 4]]).chart.fate == :crossing
  expect after_hauls(river, [[4, 4, 3]]).chart.fate == :sunk
}

test "the sledge sinks at the first card that is too thin, and goes no further" {
  game = after_hauls(river_of(20, [("A2", 11)]), [[6, 6, 6]])
  expect game.chart.fate == :sunk and game.chart.trail.size == 2
  expect game.revealed() == river_of(20, [("A2", 11)])
}

test "strain adds up while the sledge is stuck" {
  expect after_hauls(river_of(12), [[4], [1]]).chart.fate == :crossing
  expect after_hauls(river_of(12), [[4], [1], [1]]).chart.fate == :sunk
}

test "a larger team can break the strained ice that it's hitched on" {
  expect after_hauls(river_of(20, [("A1", 14)]), [[4], [6, 6, 6]]).chart.fate == :crossing
  game = after_hauls(river_of(20, [("A1", 13)]), [[4], [6, 6, 6]])
  expect game.chart.fate == :sunk and game.chart.trail.size == 1
  expect game.chart.trail[0].worst == Burden { load: 12, strain: 2 }
}

test "the thaw comes after the sixth haul, unless that one reaches the bank" {
  five_days: List<List<team.Die>> = List.filled(5, [4, 4])
  expect after_hauls(river_of(20), five_days).chart.fate == :crossing
  expect after_hauls(river_of(20), five_days + [[6, 5]]).chart.fate == :thawed
  expect after_hauls(river_of(20), five_days + [[6, 6]]).chart.fate == :delivered
}

test "a day that's lost on the near bank strains nothing" {
  game = after_hauls(river_of(4), [[3]])
  expect game.chart == Chart { bell: :church, days_used: 1 }
}

test "the sledge can't jump to another route, or drill where it can't go" {
  var game = after_hauls(river_of(20), [[4, 4]])
  expect game.haul(Roll { dice: [4] }, straight(1)) fails Refusal.out_of_reach
  expect game.drill(at("A1")) fails Refusal.out_of_reach
  expect game.drill(at("C3")) fails Refusal.out_of_reach
  game.drill(at("A2"))
  game.drill(at("B5"))
  expect game.chart.coins == 10
}

test "nothing more can be done once it's over" {
  var game = after_hauls(river_of(4), [[4]])
  expect game.haul(Roll { dice: [4] }, lane_a) fails Refusal.over
  expect game.drill(at("A2")) fails Refusal.over
  expect game.plank(at("A2")) fails Refusal.over
  expect game.take_up(at("A2")) fails Refusal.over
}

test "planks cost 2 coins, and change nothing else on the chart" {
  var game = Game(river_of(20, [("B3", 7)]), :church)
  game.plank(at("B3"))
  expect game.chart == Chart { bell: :church, coins: 10, planks: [at("B3")] }
  game.drill(at("B3"))
  expect game.chart.clue(at("B3")) == Clue.exactly(7) and game.chart.coins == 9
}

// Three horses, who weigh 12, haul along lane A with planks on A2.
fn over_planks(take river: River, dice: [team.Die]) -> Chart {
  var game = Game(river, :church)
  game.plank(at("A2"))
  _ = game.haul(Roll { dice }, lane_a)
  game.chart
}

test "planks take 3 off the load as the sledge passes and stops, on their own card alone" {
  expect over_planks(river_of(20, [("A2", 9)]), [4, 4, 4]).fate == :crossing
  expect over_planks(river_of(20, [("A2", 8)]), [4, 4, 4]).fate == :sunk
  expect over_planks(river_of(20, [("A2", 11)]), [4, 4, 3]).fate == :crossing
  expect over_planks(river_of(20, [("A2", 10)]), [4, 4, 3]).fate == :sunk
  expect over_planks(river_of(20, [(each("A1", "A3"), 11)]), [6, 6, 6]).fate == :sunk
}

test "a planked card creaks, and gives its range, by the lighter load" {
  expect over_planks(river_of(20, [("A2", 11)]), [4, 4, 4]).clue(at("A2"))
    == Clue { least: 9, most: 11 }
  expect over_planks(river_of(20, [("A2", 12)]), [4, 4, 4]).clue(at("A2")) == Clue { least: 12 }
}

test "planks under the sledge let a heavier team be hitched there, and leave its strain" {
  for (thickness, fate) in [(11, chart.Fate.crossing), (10, chart.Fate.sunk)] {
    var game = after_hauls(river_of(20, [("A1", Thickness(thickness))]), [[4]])
    game.plank(at("A1"))
    _ = game.haul(Roll { dice: [4, 4, 4] }, lane_a)
    expect game.chart.fate == fate and game.chart.trail[0].worst == Burden { load: 9, strain: 2 }
  }
}

test "the lightest load on planks is less than the thinnest ice" {
  var game = Game(river_of(4), :chapel)
  game.plank(at("A1"))
  _ = game.haul(Roll { dice: [4] }, lane_a)
  expect game.chart.fate == :sunk and game.chart.trail[0].worst == Burden { load: 3, strain: 2 }
  expect game.chart.clue(at("A1")) == Clue.exactly(4)
}

test "planks are refused for the first reason that applies" {
  var game = Game(river_of(20), :church)
  for name in ["A1", "F3", "A3"] { game.plank(at(name)) }
  expect game.plank(at("A4")) fails Refusal.too_far
  _ = game.haul(Roll { dice: [4, 4] }, lane_a)
  for name in ["A2", "D5"] { game.plank(at(name)) }
  game.drill(at("A3"))

  // The sledge is on A2, and a coin is left. A1 and F3 have planks, and F6 is too far as well.
  for name in ["A1", "F3", "F6"] { expect game.plank(at(name)) fails Refusal.out_of_reach }
  expect game.plank(at("A6")) fails Refusal.too_far
  expect game.plank(at("A2")) fails Refusal.already_planked
  expect game.plank(at("A4")) fails Refusal.too_poor_for_planks
  expect game.chart.coins == 1 and game.chart.planks.size == 5
}

test "the last 2 coins buy planks" {
  var game = Game(river_of(20), :church)
  for name in ["A1", "B1", "C1", "D1", "E1", "F1"] { game.plank(at(name)) }
  expect game.chart.coins == 0
}

test "taking planks up gives back their 2 coins once, and leaves a hole and other planks" {
  var game = Game(river_of(20), :church)
  game.drill(at("B3"))
  game.plank(at("A1"))
  before = copy game
  game.plank(at("B3"))
  game.take_up(at("B3"))
  expect game.take_up(at("B3")) fails Refusal.not_planked
  expect game == before and game.chart.coins == 9
}

test "planks come up on a later day, unless they're behind the sledge or too far to one side" {
  var game = Game(river_of(20), :church)
  for name in ["A1", "B2", "C3", "B3"] { game.plank(at(name)) }
  _ = game.haul(Roll { dice: [4, 4] }, lane_a)
  for name in ["A1", "B2", "C3"] { expect game.take_up(at(name)) fails Refusal.out_of_reach }
  game.take_up(at("B3"))
  expect game.chart.coins == 6 and game.chart.planks == [at("A1"), at("B2"), at("C3")]
}

// Three horses stop on A2's planks. Without them it would bear a load of 12 and a strain of 2.
fn resting_on_planks(thickness: Thickness) -> Game {
  var game = Game(river_of(20, [("A2", thickness)]), :church)
  game.plank(at("A2"))
  _ = game.haul(Roll { dice: [4, 4, 3] }, lane_a)
  game
}

test "planks that hold the sledge up stay down" {
  var game = resting_on_planks(each(11, 12, 13))
  expect game.take_up(at("A2")) fails Refusal.holding_the_sledge
  expect game.chart.fate == :crossing and game.chart.coins == 10
}

test "other planks under the sledge come up with no clue, and the full load goes on record" {
  var game = resting_on_planks(each(14, 16, 17, 24))
  game.take_up(at("A2"))
  expect game.chart.fate == :crossing and game.chart.coins == 12
  expect game.chart.clue(at("A2")) == Clue { least: 14 }
  expect game.chart.trail[1]
    == Visit { spot: at("A2"), strain: 2, worst: Burden { load: 12, strain: 2 } }
}

test "planks that were laid under the sledge come up again, though its card had creaked" {
  var game = after_hauls(river_of(14), [[4, 4, 3]])
  before = copy game
  game.plank(at("A2"))
  game.take_up(at("A2"))
  expect game == before and game.chart.trail[1].sound == :creak
}

test "another night's strain can make the planks under the sledge needed" {
  var game = resting_on_planks(15)
  expect game.chart.take_up_refusal(at("A2")) is none
  _ = game.haul(Roll { dice: [1, 1, 1] }, lane_a)
  expect game.take_up(at("A2")) fails Refusal.holding_the_sledge
}
