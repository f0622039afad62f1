import ../rules/game { Game }
import ../rules/samples { at, river_of }

test "a thin hole lowers the guess at its neighbors, less so further off, and not at all far away" {
  var game = Game(river_of(5), :church)
  game.drill(at("C3"))
  belief = Belief(game.chart)
  guesses = ["C3", "C4", "D4", "C5", "C9"].map(name => belief.guess(at(name)).mean.round())

  // Cards one apart have a correlation of 0.8, and cards two apart 0.4. The hole is 10.7 below the
  // mean.
  expect guesses == [5.0, 7.0, 9.0, 11.0, 16.0]
}

test "a drilled card is certain either way, and its neighbor never is" {
  var game = Game(river_of(23), :church)
  game.drill(at("C3"))
  belief = Belief(game.chart)
  expect belief.chance_to_hold(at("C3"), Burden { load: 23 }) == 1.0
  expect belief.chance_to_hold(at("C3"), Burden { load: 22, strain: 2 }) == 0.0
  expect 0.99 < belief.chance_to_hold(at("C4"), Burden { load: 6 }) < 1.0
}

test "any clues at all, however unlikely, give a chance for every card" (
  holes: List<(Spot, river.Thickness)>,
  load: ice.Weight,
) {
  var chart = Chart { bell: :church }
  for (spot, thickness) in holes { chart.clues[spot.index()] = Clue.exactly(thickness) }
  belief = Belief(chart)
  for spot in river.spots {
    expect 0.0 <= belief.chance_to_hold(spot, Burden { load }) <= 1.0
    expect belief.guess(spot).mean.is_finite() and belief.guess(spot).variance > 0.0
  }
}
