// The ferryman's guess at every card. He knows how rivers are dealt, so a clue about one card moves
// his guess at the cards around it. This is a Kalman filter over the whole grid.
import ../rules/chart { Chart }
import ../rules/deal
import ../rules/ice { Burden, Clue }
import ../rules/river { Spot, card_count, thickest, thinnest }
import ./normal { Normal }
import ./promise

// `covariances` has a row for each card, which says how closely every other follows it.
pub type Belief { clues: List<Clue>, means: List<F64>, covariances: List<List<F64>> }

// A guess is never surer than this. Only a clue or the promise can settle a question.
const least_doubt = 0.001

const before_any_clue = Belief {
  clues: List.filled(card_count, Clue {}),
  means: List.filled(card_count, deal.mean_thickness),
  covariances: river.spots.map(one => river.spots.map(other => dealt_covariance(one, other))),
}

// Two cards vary together as far as they blend the same random numbers.
fn dealt_covariance(one: Spot, other: Spot) -> F64 {
  noise_variance = F64(deal.noise_reach * (deal.noise_reach + 1)) / 3.0
  shared = overlap(one.stretch - other.stretch) * overlap(one.lane - other.lane)
  noise_variance * F64(shared) / F64(deal.blend_scale * deal.blend_scale)
}

fn overlap(offset: Int) -> Int {
  var sum = 0
  for i in offset.abs()..deal.blend.size { sum += deal.blend[i] * deal.blend[i - offset.abs()] }
  sum
}

pub fn Belief.new(chart: Chart) -> Belief {
  var belief = before_any_clue

  // A wide clue is only approximated, and that works best once the narrow ones have been taken in.
  clues = river.spots.map(spot => (spot, promise.reckon(chart, spot)))
  for (spot, clue) in clues
      .filter(it => not it.1.is_blank())
      .sorted_by(it => it.1.most - it.1.least) {
    belief.learn(spot, clue)
  }

  belief
}

pub fn Belief.guess(self, spot: Spot) -> Normal {
  index = spot.index()
  Normal { mean: @means[index], variance: @covariances[index][index] }
}

// The curve only approximates a range, so its middle may stray just outside one.
pub fn Belief.likeliest(self, spot: Spot) -> Int {
  clue = @clues[spot.index()]
  @guess(spot).mean.round().to_int_clamped(clue.least, clue.most)
}

// It's exactly 0 or 1 only if the card's own clue settles it, or the promised way over does.
pub fn Belief.chance_to_hold(self, spot: Spot, burden: Burden) -> F64 {
  clue = @clues[spot.index()]
  match clue.verdict(burden) {
    :holds => 1.0
    :breaks => 0.0
    :unsure => {
      (low, high) = bounds(clue)
      possible = @guess(spot).chance_between(low, high)
      holding = @guess(spot).chance_between(F64(burden.total()) - 0.5, high)
      if possible > 0.0 { (holding / possible).clamp(least_doubt, 1.0 - least_doubt) } else { 0.5 }
    }
  }
}

// Takes it that the card has borne this burden, to think about what would come after.
pub fn Belief.suppose_it_holds(edit self, spot: Spot, burden: Burden) {
  clue = @clues[spot.index()]
  if clue.verdict(burden) == :unsure { @learn(spot, Clue { ..clue, least: burden.total() }) }
}

fn Belief.learn(edit self, spot: Spot, clue: Clue) {
  (low, high) = bounds(clue)
  before = @guess(spot)
  after = before.within(low, high)
  links = copy @covariances[spot.index()]

  @clues[spot.index()] = clue
  for i, link in links {
    // Cards that are far apart have nothing in common, and skipping them saves most of the work.
    if link == 0.0 { continue }
    pull = link / before.variance
    @means[i] += pull * (after.mean - before.mean)
    narrowing = pull * (1.0 - after.variance / before.variance)
    edit row = @covariances[i]
    for j, other_link in links { row[j] -= narrowing * other_link }
  }
}

// The values that the deal would round or clamp to a thickness that the clue allows.
fn bounds(clue: Clue) -> (F64, F64) {
  low = if clue.least == thinnest { -100.0 } else { F64(clue.least) - 0.5 }
  high = if clue.most == thickest { 100.0 } else { F64(clue.most) + 0.5 }
  (low, high)
}
