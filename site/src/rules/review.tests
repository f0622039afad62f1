import ./game { Game }
import ./samples { at, river_of, straight }
import ./team { Roll }

test "a card's margin is from its worst moment, and not from its last" {
  cards = river_of(20, [("A1", 13), ("A3", 15), ("A4", 9)])
  var game = Game(cards, :church)

  // Three horses stop on A3, and then two lighter ones pull onto A4.
  _ = game.haul(Roll { dice: [4, 4, 4] }, straight(0))
  _ = game.haul(Roll { dice: [4, 4] }, straight(0))
  found = margins(game.chart, cards)
  expect found.map(margin => margin.spare) == [1, 8, 1, -1]
  expect closest(found)?.spot == at("A4") and closest(found[..3])?.spot == at("A1")
}

test "hitching a heavier team on a strained card can be its worst moment, though it holds" {
  cards = river_of(20, [("A1", 19)])
  var game = Game(cards, :church)

  // One horse stops on A1, which then bears 8 and 2. Five are hitched there, and pull to A3.
  _ = game.haul(Roll { dice: [4] }, straight(0))
  _ = game.haul(Roll { dice: [2, 2, 2, 1, 1] }, straight(0))
  found = margins(game.chart, cards)
  expect found[0].worst == Burden { load: 16, strain: 2 }
  expect found.map(margin => margin.spare) == [1, 4, 2]
}

test "planks that are laid under the sledge don't improve the night before" {
  cards = river_of(20)
  var game = Game(cards, :church)

  // Three horses stop on A3. Four then weigh 11 on its planks, and stop on those on A6.
  _ = game.haul(Roll { dice: [4, 4, 4] }, straight(0))
  for name in ["A3", "A6", "B4"] { game.plank(at(name)) }
  _ = game.haul(Roll { dice: [3, 3, 3, 3] }, straight(0))
  found = margins(game.chart, cards)
  expect found.map(margin => margin.worst.load) == [12, 12, 12, 14, 14, 11]
  expect found.map(margin => margin.spare) == [8, 8, 6, 6, 6, 7]
  expect found.filter(margin => margin.is_planked).map(margin => margin.spot.name()) == ["A3", "A6"]
}
