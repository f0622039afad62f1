expect load(:chapel, 1) == 6
expect load(:church, 3) == 12
expect load(:great, 5) == 17

expect Roll { dice: [3] }.distance() == 0
expect Roll { dice: [1, 3] }.distance() == 1
expect Roll { dice: [6, 4, 1] }.distance() == 2
expect Roll { dice: [6, 6, 6, 6, 6] }.distance() == 7

test "the dice are fair, and one day's say nothing of the next day's" {
  var pairs = List.filled(36, 0)
  for seed in 1..=7200 {
    pairs[(roll(seed, 1, 1).pips() - 1) * 6 + roll(seed, 2, 1).pips() - 1] += 1
  }

  expect pairs.all(count => 150 < count < 250)
}

// A saved haul has no dice in it, so other dice would move a saved sledge. This sum was taken from
// the first version.
test "dice still fall as they did when players saved their crossings" {
  var checksum = 0
  for step in 1..=300 {
    for day in 0..6 {
      for die in roll(step * 3333, day, 5).dice { checksum = (checksum * 31 + die) % 1_000_000_007 }
    }
  }

  expect checksum == 157_918_803
}

test "an extra horse adds a die, and leaves the others as they were" (seed: u32, day: u8) {
  for horses in 2..=5 {
    expect roll(seed, day, horses).dice[..horses - 1] == roll(seed, day, horses - 1).dice
  }
}
