import ../rules/game { Game }
import ../rules/samples { at, river_of, straight }
import ../rules/team { Roll }

test "what's said of the card under the sledge counts its strain" {
  var game = Game(river_of(20, [("A1", 13)]), :church)
  game.drill(at("A1"))
  _ = game.haul(Roll { dice: [4] }, straight(0))
  (known, guesses) = (game.chart, Belief(game.chart))

  // With 2 of strain, A1 bears 11 now and 9 after another night. The teams weigh 8, 10 and 12.
  expect List.filled_by(3, i => what_is_known(known, guesses, at("A1"), i + 1))
    == ["13 thick, holds", "13 thick, don’t stop", "13 thick, breaks"]
  expect odds(known, guesses, at("A1"), 2) == "A1 holds 2 horses: 100% passing, 0% stopping."
  expect odds(known, guesses, at("A1"), 3) == "A1 holds 3 horses: 0% passing, 0% stopping."
}

test "what's said of a card counts its planks" {
  var game = Game(river_of(20, [("A1", 9)]), :church)
  game.plank(at("A1"))
  expect what_is_known(game.chart, Belief(game.chart), at("A1"), 3) == "face down"
  game.drill(at("A1"))
  (known, guesses) = (game.chart, Belief(game.chart))
  expect [2, 3, 4].map(horses => what_is_known(known, guesses, at("A1"), Team(horses)))
    == ["9 thick, holds", "9 thick, don’t stop", "9 thick, breaks"]
  expect odds(known, guesses, at("A1"), 3) == "A1 holds 3 horses: 100% passing, 0% stopping."
}
