import ./samples { at, river_of }

test "a hole shows one card, and costs more far from the sledge" {
  var game = Game(river_of(20, [("B3", 7), ("B4", 9)]), :church)
  game.drill(at("B3"))
  expect game.chart.clue(at("B3")) == Clue.exactly(7) and game.chart.coins == 11
  expect game.chart.clue(at("B4")).is_blank()
  game.drill(at("B4"))
  expect game.chart.clue(at("B4")) == Clue.exactly(9) and game.chart.coins == 9
}

test "a card can't be drilled twice, or on credit" {
  var game = Game(river_of(20), :church)
  for name in ["A1", "A9", "B9", "C9", "D9", "E9"] { game.drill(at(name)) }
  expect game.drill(at("A1")) fails Refusal.already_known
  expect game.drill(at("F9")) fails Refusal.too_poor
  game.drill(at("F1"))
  expect game.chart.coins == 0 and game.revealed() is none
}
