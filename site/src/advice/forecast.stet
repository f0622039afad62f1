// What a team can expect of today's haul.
import ../rules/chart { Chart }
import ../rules/river { Spot, Stretch }
import ../rules/route { Route }
import ../rules/team { Team }
import ./belief { Belief }
import ./pace
import ./suggestion

pub data Forecast {
  key horses: Team,
  route: Route,
  // The chance of ending today each number of steps from here, as far as the far bank.
  stops: List<F64>,
  // The ferryman's estimate of the chance that the ice breaks today.
  risk: F64,
  // The chance that the dice get this team over before the thaw, if the ice holds.
  in_time: F64,
}

pub fn forecast(chart: Chart, belief: Belief, horses: Team, flags: [Spot]) -> Forecast {
  // The route is the one for this team, so all that's proved of a suggestion holds for its load.
  claim result.horses == horses and result.route == suggestion.suggest(chart, belief, horses, flags)

  route = suggestion.suggest(chart, belief, horses, flags)
  Forecast {
    horses,
    route,
    stops: pace.distance_chances_up_to(horses, chart.steps_left()),
    risk: risk_today(chart, belief, horses, route),
    in_time: pace.chance_in_time(horses, chart.steps_left(), chart.days_left()),
  }
}

// Follows the haul card by card. Each card is judged as though those before it had held, since
// that's the only way to get to it, and it's good news about their neighbors.
fn risk_today(chart: Chart, take belief: Belief, horses: Team, route: Route) -> F64 {
  var risk = 0.0, sunk_on_the_way = 0.0
  for distance, chance in pace.distance_chances(horses) {
    var holds_overnight = 1.0
    if Stretch.of(chart.stretch_after(distance)) is some(stretch) {
      spot = route.spot(stretch)
      burden = chart.burden(spot, horses)
      sunk_on_the_way = either(sunk_on_the_way, 1.0 - belief.chance_to_hold(spot, burden))
      belief.suppose_it_holds(spot, burden)
      holds_overnight = belief.chance_to_hold(spot, burden.stopped())
    }

    risk += chance * either(sunk_on_the_way, 1.0 - holds_overnight)
  }

  risk
}

fn either(first: F64, otherwise: F64) -> F64 { first + (1.0 - first) * otherwise }
