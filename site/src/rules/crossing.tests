import ./samples { at }

test "saved moves that the rules refuse are passed over" {
  twice = Crossing { river: 7, bell: :church, moves: [:drill(at("C2")), :drill(at("C2"))] }
  expect twice.game().chart.coins == 11
}
