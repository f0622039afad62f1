// The bell curve, which is how the ferryman thinks of a card that he hasn't seen.
import math { tau }

pub data Normal { mean: F64, variance: F64 }

// Beyond this many deviations, the curve is too small to divide by.
const far_tail = 6.0

pub fn Normal.deviation(self) -> F64 { @variance.sqrt() }

pub fn Normal.chance_between(self, low: F64, high: F64) -> F64 {
  standard_chance(@standardized(low), @standardized(high))
}

// The curve that best matches this one, once it's known that the value lies between two bounds.
pub fn Normal.within(self, low: F64, high: F64) -> Normal {
  (from, to) = (@standardized(low), @standardized(high))
  if from > far_tail or to < -far_tail {
    return Normal { mean: @mean.clamp(low, high), variance: @variance / (far_tail * far_tail) }
  }

  chance = standard_chance(from, to)
  shift = (density(from) - density(to)) / chance
  spread = 1.0 + (from * density(from) - to * density(to)) / chance - shift * shift
  Normal { mean: @mean + shift * @deviation(), variance: @variance * spread }
}

fn Normal.standardized(self, value: F64) -> F64 { (value - @mean) / @deviation() }

fn density(z: F64) -> F64 { (-z * z / 2.0).exp() / tau.sqrt() }

// It subtracts in whichever tail is nearer, where the small numbers keep their precision.
fn standard_chance(from: F64, to: F64) -> F64 {
  if from > 0.0 { above(from) - above(to) } else { above(-to) - above(-from) }
}

fn above(z: F64) -> F64 { (z / 2.0.sqrt()).erfc() / 2.0 }
