test "ice holds a load that equals what is left of it, and breaks under one more" {
  expect sound_under(14, Burden { load: 12, strain: 2 }) == :creak
  expect sound_under(14, Burden { load: 13, strain: 2 }) == :crack
  expect sound_under(14, Burden { load: 12, strain: 3 }) == :crack
}

test "ice creaks with two to spare, and is quiet with three" {
  expect sound_under(14, Burden { load: 12 }) == :creak
  expect sound_under(15, Burden { load: 12 }) == :quiet
}

test "crossing a card and then stopping on it narrows its clue twice" {
  passing = Burden { load: 12 }
  crossed = Clue {}.after(passing, :quiet)
  expect crossed == Clue { least: 15, most: 24 }
  expect crossed.after(passing.stopped(), :creak) == Clue { least: 15, most: 16 }
}

test "a clue gives a verdict only when it settles the matter" {
  clue = Clue { least: 12, most: 14 }
  verdicts = [12, 13, 14, 15].map(load => clue.verdict(Burden { load }))
  expect verdicts == [:holds, :unsure, :unsure, :breaks]
}
