expect load(:chapel, 1) == 6
expect load(:church, 3) == 12
expect load(:great, 5) == 17

expect Roll { dice: [3] }.distance() == 0
expect Roll { dice: [1, 3] }.distance() == 1
expect Roll { dice: [6, 4, 1] }.distance() == 2
expect Roll { dice: [6, 6, 6, 6, 6] }.distance() == 7

test "the dice are fair, and one day's say nothing of the next day's" {
  var pairs = List.filled(36, 0)
  for seed in 1..=7200 {
    pairs[(roll(seed, 1, 1).pips() - 1) * 6 + roll(seed, 2, 1).pips() - 1] += 1
  }

  expect pairs.all(count => 150 < count < 250)
}
