import ./game { Game }
import ./samples { at, river_of, straight }
import ./team { Roll }

test "steps count from the near bank, and then from the card under the sledge" {
  var game = Game(river_of(20), :church)
  expect (game.chart.steps_to(at("A1").stretch), game.chart.steps_left()) == (1, 13)
  expect game.chart.stretch_after(0) == -1 and game.chart.can_steer_to(at("F1"))

  _ = game.haul(Roll { dice: [4, 4, 4] }, straight(0))
  known = game.chart
  names = ["A2", "A3", "A4", "F4", "C5"]
  expect names.map(name => known.steps_to(at(name).stretch)) == [-1, 0, 1, 1, 2]
  expect known.stretch_after(2) == at("A5").stretch and known.steps_left() == 10
  expect names.filter(name => known.is_ahead(at(name))) == ["A4", "F4", "C5"]
  expect names.filter(name => known.can_steer_to(at(name))) == ["A4", "C5"]
}
