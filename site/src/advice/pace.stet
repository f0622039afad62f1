// The odds that come from the dice alone. These are exact.
import ../rules/team { Team, pips_per_stretch }

// The chance of going each distance in a day, from 0 up to the furthest.
pub fn distance_chances(horses: Team) -> List<F64> {
  var ways: List<Int> = [1]
  for _ in 0..horses { ways = with_another_die(ways) }
  rolls = F64(ways.sum())
  ways.chunks(pips_per_stretch).list().map(totals => F64(totals.sum()) / rolls)
}

// The same, where any longer roll ends at this many steps.
pub fn distance_chances_up_to(horses: Team, steps: Int) -> List<F64> {
  chances = distance_chances(horses)
  if chances.size <= steps { chances } else { chances[..steps].list() + [chances[steps..].sum()] }
}

// Given the ways to roll each total, this finds the ways with one more die.
fn with_another_die(ways: [Int]) -> List<Int> {
  List.filled_by(ways.size + 6, total => ways[max(total - 6, 0)..min(total, ways.size)].sum())
}

// The chance that this team, if it's kept every day, goes this many steps in the days that are
// left.
pub fn chance_in_time(horses: Team, steps: Int, days: Int) -> F64 {
  chances = distance_chances(horses)

  // This has the chance of arriving from each number of steps away, as the days are added.
  var arrives = List.filled_by(steps + 1, away => if away == 0 { 1.0 } else { 0.0 })
  for _ in 0..days {
    arrives = List.filled_by(steps + 1, away => {
      var sum = 0.0
      for distance, chance in chances { sum += chance * arrives[max(away - distance, 0)] }
      sum
    })
  }

  arrives[steps]
}

// The chance that this team, if it's kept every day, ever stops at each number of steps from here.
pub fn stop_chances(horses: Team, steps: Int) -> List<F64> {
  chances = distance_chances(horses)
  moves = 1.0 - chances[0]
  var stops: List<F64> = [1.0]
  for away in 1..=steps {
    var sum = 0.0
    for distance in 1..min(away + 1, chances.size) {
      sum += stops[away - distance] * chances[distance] / moves
    }

    stops.push(sum)
  }

  stops
}
