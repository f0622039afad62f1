import ./samples { at, straight }

fn fresh(river: RiverNumber, bell: Bell = :church) -> Logbook { Logbook(river, bell) }

fn Logbook.play_out(edit self, horses: Team) {
  while @record(copy @crossing, :haul(horses, straight(2))) {}
}

test "a crossing that's saved and read back is the same game" {
  var book = fresh(7)
  expect book.record(copy book.crossing, :drill(at("C2")))
  expect book.record(copy book.crossing, :haul(2, straight(2)))
  read_back = json.decode<Logbook>(json.encode(book))
  expect read_back.crossing.game() == book.crossing.game()
  expect read_back.crossing.game().chart.coins == 11
    and read_back.crossing.game().chart.days_used == 1
}

test "planks are saved as a move, and read back" {
  var book = fresh(7)
  expect book.record(copy book.crossing, :plank(at("C2")))
  expect not book.record(copy book.crossing, :plank(at("C2")))
  saved = json.encode(book)
  expect saved.contains(`"moves":[{"plank":{"stretch":1,"lane":2}}]`)
  expect json.decode<Logbook>(saved).crossing.game().chart.planks == [at("C2")]
}

test "taking planks up is saved as a move of its own, and two tabs are paid for it once" {
  var book = fresh(7)
  expect book.record(copy book.crossing, :plank(at("C2")))
  seen = copy book.crossing
  expect book.record(seen, :take_up(at("C2")))
  expect not book.record(seen, :take_up(at("C2")))
  expect not book.record(copy book.crossing, :take_up(at("C2")))

  saved = json.encode(book)
  expect saved.contains(`[{"plank":{"stretch":1,"lane":2}},{"take_up":{"stretch":1,"lane":2}}]`)
  expect json.decode<Logbook>(saved).crossing.game() == fresh(7).crossing.game()
}

test "of two tabs that move from the same position, only the first is heard" {
  var book = fresh(7)
  seen = copy book.crossing
  expect book.record(seen, :drill(at("C2")))
  expect not book.record(seen, :haul(5, straight(0)))
  expect book.crossing.moves == [:drill(at("C2"))]
}

test "only the first try at a river is counted, under its own bell" {
  var book = fresh(7, :great)
  book.play_out(1)
  book.crossing = Crossing { river: 7, bell: :chapel }
  book.play_out(3)
  expect book.crossing.game().chart.is_over()
  expect book.tally(:great) == (0, 1) and book.tally(:chapel) == (0, 0)
}

type Deed =
  | drill(Spot)
  | plank(Spot)
  | take_up_latest
  | haul(Team)
  | flag(Spot)
  | deal(is_revisit: Bool, bell: Bell, is_stale: Bool)

// The tally is worked out beside the logbook, from each river's first crossing that had a move.
test "each river that's tried and then finished or left is tallied once" (deeds: List<Deed>) {
  var book = fresh(7), expected = List<Result>(), has_spent = false
  for deed in deeds {
    var seen = copy book.crossing, is_left = false
    match deed {
      :drill(spot) => _ = book.record(seen, :drill(spot))
      :plank(spot) => _ = book.record(seen, :plank(spot))
      :take_up_latest => if seen.game().chart.planks.last() is some(spot) {
        _ = book.record(seen, :take_up(spot))
      }
      :haul(horses) => _ = book.record(seen, :haul(horses, straight(3)))
      :flag(spot) => _ = book.set_choices(copy book, Choices { flags: [spot] })
      :deal(is_revisit, bell, is_stale) => {
        shown = if is_stale { Crossing { river: 1, bell } } else { seen }
        is_left = book.start(shown, if is_revisit { 7 } else { seen.river + 1 }, bell)
      }
    }

    tried = if is_left { seen } else { book.crossing }
    known = tried.game().chart
    is_due = known.is_over() or (is_left and (known.days_used > 0 or has_spent))
    has_spent = not is_left and (has_spent or known.coins < 12)
    if is_due and not expected.any(it => it.river == tried.river) {
      expected.push(Result {
        river: tried.river,
        bell: tried.bell,
        is_delivered: known.fate == :delivered,
      })
    }

    expect book.results == expected
  }
}

test "a save from the first version is read as the same crossing" {
  drilled = `{"drill":{"stretch":1,"lane":2}}`
  hauled = `{"haul":[3,{"lanes":[3,3,3,3,3,3,3,3,3,3,3,3]}]}`
  book = json.decode<Logbook>(
    `{"crossing":{"river":7,"bell":"church","moves":[`
      + drilled
      + ","
      + hauled
      + "]},"
      + `"results":[{"river":5,"bell":"great","is_delivered":true}]}`
  )

  known = book.crossing.game().chart
  expect known.clue(at("C2")).least == 18 and known.underfoot()?.spot == at("D3")
  expect book.tally(:great) == (1, 1)
  expect book.choices == Choices { horses: 3, flags: [] }
}

test "a tally is salvaged just when it's whole, wherever a save is cut or spoiled" (
  results: List<Result>,
  moves: List<Move>,
  place: u16,
  noise: Text,
) {
  saved = json.encode(Logbook { crossing: Crossing { river: 7, bell: :great, moves }, results })
  tally_starts = saved.cut_text(`"results"`).0.size
  spoiled_at = Int(place) % tally_starts
  spoiled = Logbook.salvage(saved[..spoiled_at] + noise + saved[spoiled_at + 1..], 9, :church)
  expect spoiled.results == results and spoiled.loss == :crossing

  // Only the closing brace can be spared.
  kept = saved.size - 1 - Int(place) % saved.size
  cut = Logbook.salvage(saved[..kept], 9, :church)
  if kept == saved.size - 1 {
    expect cut.loss == :crossing and cut.results == results
  } else {
    expect cut.loss == :crossing_and_tally and cut.results.is_empty()
  }
}

test "a tally that's missing, or has a result that can't be read, isn't called safe" {
  unread = each(
    "",
    "null",
    `{}`,
    `{"results":null}`,
    `{"results":[{"river":0,"bell":"great","is_delivered":true}]}`,
  )
  expect Logbook.salvage(unread, 9, :church).loss == :crossing_and_tally
}

expect Logbook.salvage(`"results"results":[]}`, 9, :church).loss == :crossing
