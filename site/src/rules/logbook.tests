import ./samples { at, straight }

fn fresh(river: RiverNumber, bell: Bell = :church) -> Logbook { Logbook(river, bell) }

test "a crossing that's saved and read back is the same game" {
  var book = fresh(7)
  expect book.record(copy book.crossing, :drill(at("C2")))
  expect book.record(copy book.crossing, :haul(2, straight(2)))
  read_back = json.decode<Logbook>(json.encode(book))
  expect read_back.crossing.game() == book.crossing.game()
  expect read_back.crossing.game().chart.coins == 11
    and read_back.crossing.game().chart.days_used == 1
}

test "planks are saved as a move, and read back" {
  var book = fresh(7)
  expect book.record(copy book.crossing, :plank(at("C2")))
  expect not book.record(copy book.crossing, :plank(at("C2")))
  saved = json.encode(book)
  expect saved.contains(`"moves":[{"plank":{"stretch":1,"lane":2}}]`)
  expect json.decode<Logbook>(saved).crossing.game().chart.planks == [at("C2")]
}

test "taking planks up is saved as a move of its own, and two tabs are paid for it once" {
  var book = fresh(7)
  expect book.record(copy book.crossing, :plank(at("C2")))
  seen = copy book.crossing
  expect book.record(seen, :take_up(at("C2")))
  expect not book.record(seen, :take_up(at("C2")))
  expect not book.record(copy book.crossing, :take_up(at("C2")))

  saved = json.encode(book)
  expect saved.contains(`[{"plank":{"stretch":1,"lane":2}},{"take_up":{"stretch":1,"lane":2}}]`)
  expect json.decode<Logbook>(saved).crossing.game() == fresh(7).crossing.game()
}

test "of two tabs that move from the same position, only the first is heard" {
  var book = fresh(7)
  seen = copy book.crossing
  expect book.record(seen, :drill(at("C2")))
  expect not book.record(seen, :haul(5, straight(0)))
  expect book.crossing.moves == [:drill(at("C2"))]
}

test "a save from the first version is read as the same crossing" {
  drilled = `{"drill":{"stretch":1,"lane":2}}`
  hauled = `{"haul":[3,{"lanes":[3,3,3,3,3,3,3,3,3,3,3,3]}]}`
  book = json.decode<Logbook>(
    `{"crossing":{"river":7,"bell":"church","moves":[`
      + drilled
      + ","
      + hauled
      + "]},"
      + `"results":[{"river":5,"bell":"great","is_delivered":true}]}`
  )

  known = book.crossing.game().chart
  expect known.clue(at("C2")).least == 18 and known.underfoot()?.spot == at("D3")
  expect book.score(:great) == Score { delivered: 1, tries: 1 }
  expect book.choices == Choices { horses: 3, flags: [] }
}
