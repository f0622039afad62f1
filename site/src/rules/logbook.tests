import ./samples { at, straight }

fn fresh(river: RiverNumber, bell: Bell = :church) -> Logbook {
  Logbook { crossing: Crossing { river, bell } }
}

fn Logbook.play_out(edit self, horses: Team) {
  while @record(copy @crossing, :haul(horses, straight(2))) {}
}

test "a crossing that's saved and read back is the same game" {
  var book = fresh(7)
  expect book.record(copy book.crossing, :drill(at("C2")))
  expect book.record(copy book.crossing, :haul(2, straight(2)))
  read_back = json.decode<Logbook>(json.encode(book))
  expect read_back.crossing.game() == book.crossing.game()
  expect read_back.crossing.game().chart.coins == 11
    and read_back.crossing.game().chart.days_used == 1
}

test "of two tabs that move from the same position, only the first is heard" {
  var book = fresh(7)
  seen = copy book.crossing
  expect book.record(seen, :drill(at("C2")))
  expect not book.record(seen, :haul(5, straight(0)))
  expect book.crossing.moves == [:drill(at("C2"))]
}

test "saved moves that the rules refuse are passed over" {
  twice = Crossing { river: 7, bell: :church, moves: [:drill(at("C2")), :drill(at("C2"))] }
  expect twice.game().chart.coins == 11
}

test "only the first try at a river is counted, under its own bell" {
  var book = fresh(7, :great)
  book.play_out(1)
  book.crossing = Crossing { river: 7, bell: :chapel }
  book.play_out(3)
  expect book.crossing.game().chart.is_over()
  expect book.tally(:great) == (0, 1) and book.tally(:chapel) == (0, 0)
}
