const curve = Normal { mean: 10.0, variance: 4.0 }

expect curve.chance_between(8.0, 12.0).is_near(0.6827, 0.0001)
expect curve.chance_between(14.0, 99.0).is_near(0.02275, 0.0001)

test "the upper half of a curve has the mean and variance of a half-normal" {
  half = curve.within(10.0, 99.0)
  expect half.mean.is_near(11.5958, 0.0001) and half.variance.is_near(1.4535, 0.0001)
}

test "a range that was thought impossible is still believed" {
  expect curve.within(80.0, 81.0).mean == 80.0
}
