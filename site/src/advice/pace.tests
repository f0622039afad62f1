expect distance_chances(1) == [0.5, 0.5]
expect distance_chances(2) == [3.0 / 36.0, 18.0 / 36.0, 14.0 / 36.0, 1.0 / 36.0]

expect distance_chances_up_to(2, 1) == [3.0 / 36.0, 33.0 / 36.0]
expect distance_chances_up_to(2, 4) == distance_chances(2)

test "the chances match a count of every roll" {
  horses = each(1, 2, 3, 4, 5)
  rolls = 6.pow(horses)
  var counts = List.filled(horses * 6 / 4 + 1, 0)
  for number in 0..rolls {
    dice = List.filled_by(horses, i => team.Die(number / 6.pow(i) % 6 + 1))
    counts[team.Roll { dice }.distance()] += 1
  }

  expect distance_chances(horses) == counts.map(count => F64(count) / F64(rolls))
}

test "one horse gets there in time as often as a coin comes up heads enough" {
  expect chance_in_time(1, 2, 3) == 0.5
  expect chance_in_time(1, 3, 3) == 0.125
  expect chance_in_time(1, 4, 3) == 0.0
}

test "one horse stops on every card, and five never stop on the first unless they roll badly" {
  expect stop_chances(1, 3) == [1.0, 1.0, 1.0, 1.0]
  expect stop_chances(5, 1)[1].is_near(21.0 / 7776.0, 0.000001)
}
