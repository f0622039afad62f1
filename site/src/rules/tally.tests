import ./samples { straight }

fn Logbook.play_out(edit self, horses: Team) {
  while @record(copy @crossing, :haul(horses, straight(2))) {}
}

test "only the first try at a river is counted, under its own bell" {
  var book = Logbook(7, :great)
  book.play_out(1)
  book.crossing = Crossing { river: 7, bell: :chapel }
  book.play_out(3)
  expect book.crossing.game().chart.is_over()
  expect book.score(:great) == Score { delivered: 0, tries: 1 }
    and book.score(:chapel) == Score { delivered: 0, tries: 0 }
}

type Deed =
  | drill(Spot)
  | plank(Spot)
  | take_up_latest
  | haul(Team)
  | flag(Spot)
  | deal(is_revisit: Bool, bell: Bell, is_stale: Bool)

// The tally is worked out beside the logbook, from each river's first crossing that had a move.
test "each river that's tried and then finished or left is tallied once" (deeds: List<Deed>) {
  var book = Logbook(7, :church), expected = List<Result>(), has_spent = false
  for deed in deeds {
    var seen = copy book.crossing, is_left = false
    match deed {
      :drill(spot) => _ = book.record(seen, :drill(spot))
      :plank(spot) => _ = book.record(seen, :plank(spot))
      :take_up_latest => if seen.game().chart.planks.last() is some(spot) {
        _ = book.record(seen, :take_up(spot))
      }
      :haul(horses) => _ = book.record(seen, :haul(horses, straight(3)))
      :flag(spot) => _ = book.set_choices(copy book, Choices { flags: [spot] })
      :deal(is_revisit, bell, is_stale) => {
        shown = if is_stale { Crossing { river: 1, bell } } else { seen }
        is_left = book.start(shown, if is_revisit { 7 } else { seen.river + 1 }, bell)
      }
    }

    tried = if is_left { seen } else { book.crossing }
    known = tried.game().chart
    is_due = known.is_over() or (is_left and (known.days_used > 0 or has_spent))
    has_spent = not is_left and (has_spent or known.coins < 12)
    if is_due and not expected.any(it => it.river == tried.river) {
      expected.push(Result {
        river: tried.river,
        bell: tried.bell,
        is_delivered: known.fate == :delivered,
      })
    }

    expect book.results == expected
  }
}
