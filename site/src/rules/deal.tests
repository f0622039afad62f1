test "a number always deals the same river, and the next number another" (number: RiverNumber) {
  expect deal(number) == deal(number)
  expect deal(number) != deal(number % 999_999 + 1)
}

// The mean difference between cards that are this far apart, over many rivers.
fn mean_gap(stretches: Int, lanes: Int) -> F64 {
  var gaps = List<Int>()
  for number in 1..=50 {
    dealt = deal(number)
    for spot in river.spots {
      stretch = river.Stretch.of(spot.stretch + stretches) else continue
      lane = river.Lane.of(spot.lane + lanes) else continue
      gaps.push((dealt.thickness(spot) - dealt.thickness(Spot { stretch, lane })).abs())
    }
  }

  F64(gaps.sum()) / F64(gaps.size)
}

test "neighbors differ about half as much as distant cards do" {
  distant = mean_gap(6, 0)
  expect distant > 3.5
  expect 1.0 < mean_gap(1, 0) < distant * 0.55
  expect 1.0 < mean_gap(0, 1) < distant * 0.55
}

test "the mean thickness is as stated" {
  sums = List.filled_by(500, i => deal(i + 1).cards.sum(card => Int(card)))
  expect (F64(sums.sum()) / (500.0 * 72.0)).is_near(mean_thickness, 0.15)
}

// A plain search, one card at a time.
fn can_ford_from(dealt: River, stretch: Int, lane: Int) -> Bool {
  if stretch == 12 { return true }
  if lane < 0 or lane > 5 or dealt.thickness(Spot { stretch, lane }) < 14 { return false }
  [lane, lane - 1, lane + 1].any(next => can_ford_from(dealt, stretch + 1, next))
}

test "every river has a way over that is 14 thick or more" (number: RiverNumber) {
  dealt = deal(number)
  expect [0, 1, 2, 3, 4, 5].any(lane => can_ford_from(dealt, 0, lane))
}

test "thick ice is no ford if the sledge can't get from one part of it to the next" {
  expect has_ford(River.of(spot => if spot.lane == spot.stretch / 6 { 14 } else { 13 }))
  expect not has_ford(River.of(spot => if spot.lane == spot.stretch / 6 * 2 { 14 } else { 13 }))
}

// Saves and links hold only a river's number, so a change to the deal would change their cards.
// This sum was taken from the first version, and mustn't be updated to suit a later one.
test "rivers are still dealt as they were when players saved and shared them" {
  var checksum = 0
  for step in 1..=300 {
    for card in deal(step * 3333).cards { checksum = (checksum * 31 + card) % 1_000_000_007 }
  }

  expect checksum == 148_287_887
}
