import ../board/card_words
import ../rules/game { Game }
import ../rules/samples { at, river_of }

test "a thin hole lowers the guess at its neighbors, less so further off, and not at all far away" {
  var game = Game(river_of(5), :church)
  game.drill(at("C3"))
  belief = Belief(game.chart)
  guesses = ["C3", "C4", "D4", "C5", "C9"].map(name => belief.guess(at(name)).mean.round())

  // Cards one apart have a correlation of 0.8, and cards two apart 0.4. The hole is 10.7 below the
  // mean.
  expect guesses == [5.0, 7.0, 9.0, 11.0, 16.0]
}

test "a drilled card is certain either way, and its neighbor never is" {
  var game = Game(river_of(23), :church)
  game.drill(at("C3"))
  belief = Belief(game.chart)
  expect belief.chance_to_hold(at("C3"), Burden { load: 23 }) == 1.0
  expect belief.chance_to_hold(at("C3"), Burden { load: 22, strain: 2 }) == 0.0
  expect 0.99 < belief.chance_to_hold(at("C4"), Burden { load: 6 }) < 1.0
}

test "any clues at all, however unlikely, give a chance for every card" (
  holes: List<(Spot, river.Thickness)>,
  load: ice.Weight,
) {
  var chart = Chart { bell: :church }
  for (spot, thickness) in holes { chart.clues[spot.index()] = Clue.exactly(thickness) }
  belief = Belief(chart)
  for spot in river.spots {
    expect 0.0 <= belief.chance_to_hold(spot, Burden { load }) <= 1.0
    expect belief.guess(spot).mean.is_finite() and belief.guess(spot).variance > 0.0
  }
}

type Slack = Int where 0 <= it <= 2
type Thin = Int where 4 <= it < 14

// The thin cards are known to within `slack`, as after a hole or a creak, but for those `missed`.
test "on any river, he's sure of an unseen card just when no other in its stretch could be 14" (
  number: deal.RiverNumber,
  slack: Slack,
  missed: List<Spot>,
) {
  cards = deal.deal(number)
  clues = river.spots.map(spot => {
    thickness = cards.thickness(spot)
    if thickness >= 14 or missed.has(spot) { return Clue {} }
    Clue { least: thickness, most: thickness + slack }
  })

  chart = Chart { bell: :church, clues }
  belief = Belief(chart)
  for spot in river.spots.filter(spot => chart.clue(spot).is_blank()) {
    ways = river.spots.filter(it => it.stretch == spot.stretch and chart.clue(it).allows(14))
    is_sure = belief.chance_to_hold(spot, Burden { load: 14 }) == 1.0
    expect is_sure == (ways == [spot])
    expect belief.chance_to_hold(spot, Burden { load: 15 }) < 1.0
    if is_sure { expect cards.thickness(spot) >= 14 }
  }
}

test "however thin the ice around it, he names 14 or more for the only way through a stretch" (
  way: Spot,
  thin: Thin,
  holes: List<(Spot, river.Thickness)>,
) {
  var chart = Chart { bell: :church }
  for (spot, thickness) in holes { chart.clues[spot.index()] = Clue.exactly(thickness) }
  for spot in river.spots.filter(spot => spot.stretch == way.stretch) {
    chart.clues[spot.index()] = if spot == way { Clue {} } else { Clue.exactly(thin) }
  }

  said = card_words.what_is_known(chart, Belief(chart), way, 3)
  expect any guess in 14..=24 { said == "perhaps {guess} thick" }
}
