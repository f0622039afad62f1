import ./samples { at, by_way_of }

test "of the first 200 rivers, only these can't be won" {
  set_time_limit(120s)
  lost =
    Bell.all.map(bell => List.filled_by(200, i => i + 1).filter(it => not is_winnable(it, bell)))
  expect lost
    == [[], [94, 129], [3, 54, 86, 94, 95, 115, 128, 129, 140, 144, 149, 153, 172, 174, 183, 200]]
}

test "river 94 doesn't count as winnable, though planks on D6 make a way over" {
  over = by_way_of("AAABCDEFEDDC")
  first_day: List<Move> = [:haul(5, over)]
  later: List<Move> = [:haul(5, over)] + List.filled(4, Move.haul(3, over))
  bare = Crossing { river: 94, bell: :church, moves: first_day + later }
  planked = Crossing { ..bare, moves: first_day + [Move.plank(at("D6"))] + later }
  expect bare.game().chart.fate == :sunk and planked.game().chart.fate == :delivered
  expect not is_winnable(94, :church)
}
