// The ferryman's route. Everything here works from a chart, and a chart has no hidden cards in it.
import ../rules/chart { Chart }
import ../rules/river { Spot, stretch_count }
import ../rules/route { Route }
import ../rules/team { Team }
import ./belief { Belief }
import ./cheapest { Toll, Tolls }
import ./pace

// Each of these outweighs a whole route of the next. So the route starts from the sledge, then
// keeps to the flags, then avoids cards that are known to break, and only then weighs the risks.
const off_trail_toll = 1_000_000_000_000
const off_flag_toll = 10_000_000_000
const sure_break_toll = 100_000_000
const worst_risk_toll = 1_000_000

spec fn keeps_to_trail(route: Route, chart: Chart) -> Bool {
  every stretch, visit in chart.trail { route.spot(stretch) == visit.spot }
}

spec fn passes_flags(route: Route, chart: Chart, flags: [Spot]) -> Bool {
  every flag in flags { flag.stretch < chart.trail.size or route.passes(flag) }
}

// Whether every card ahead might bear the team with the planks that are down, for all that's known.
spec fn avoids_sure_breaks(route: Route, chart: Chart, horses: Team) -> Bool {
  every stretch in chart.trail.size..stretch_count {
    spot = route.spot(stretch)
    chart.clue(spot).verdict(chart.burden(spot, horses)) != :breaks
  }
}

// The safest route for this team that passes the player's flags.
pub fn suggest(chart: Chart, belief: Belief, horses: Team, flags: [Spot]) -> Route {
  // It starts from the sledge, so a haul never refuses it.
  claim if chart.has_unbroken_trail() { keeps_to_trail(result, chart) and chart.can_follow(result) }

  // It passes the flags if any route can, and then avoids sure breaks if any such route can.
  claim every other: Route {
    if keeps_to_trail(other, chart) and passes_flags(other, chart, flags) {
      passes_flags(result, chart, flags)
        and (if avoids_sure_breaks(other, chart, horses) {
          avoids_sure_breaks(result, chart, horses)
        })
    }
  }

  stops = pace.stop_chances(horses, stretch_count)
  tolls = Tolls.of(spot => {
    if chart.trail.get(spot.stretch) is some(visit) {
      return if visit.spot == spot { 0 } else { off_trail_toll }
    }

    if flags.any(flag => flag.stretch == spot.stretch and flag != spot) { return off_flag_toll }
    risk_toll(chart, belief, horses, spot, stops[chart.steps_to(spot.stretch)])
  })

  found = cheapest.cheapest(tolls)
  proof if chart.has_unbroken_trail() {
    cheapest.shuns_high_tolls(tolls, found, straight_on(chart), off_flag_toll)
  }

  prove every other: Route {
    if keeps_to_trail(other, chart) and passes_flags(other, chart, flags) {
      cheapest.has_no_toll_over(tolls, found, stretch_count * sure_break_toll)
    }
  } by {
    cheapest.shuns_high_tolls(tolls, found, other, sure_break_toll)
  }

  prove every other: Route {
    if keeps_to_trail(other, chart)
        and passes_flags(other, chart, flags)
        and avoids_sure_breaks(other, chart, horses) {
      cheapest.has_no_toll_over(tolls, found, stretch_count * worst_risk_toll)
    }
  } by {
    cheapest.shuns_high_tolls(tolls, found, other, worst_risk_toll)
  }

  found
}

// One route that keeps to the trail, which shows that there always is one.
spec fn straight_on(chart: Chart) -> Route {
  require chart.has_unbroken_trail()
  claim keeps_to_trail(result, chart)

  last_lane = chart.trail.last()?.spot.lane else 0
  Route { lanes: List.filled_by(stretch_count, i => chart.trail.get(i)?.spot.lane else last_lane) }
}

// Chances multiply along a route, so their logarithms are what add up.
fn risk_toll(chart: Chart, belief: Belief, horses: Team, spot: Spot, stop_chance: F64) -> Toll {
  passing = chart.burden(spot, horses)
  if chart.clue(spot).verdict(passing) == :breaks { return sure_break_toll }
  holds = (1.0 - stop_chance) * belief.chance_to_hold(spot, passing)
    + stop_chance * belief.chance_to_hold(spot, passing.stopped())
  (-holds.ln() * 10_000.0).to_int_clamped(0, worst_risk_toll)
}

// Plants a flag, or pulls it up if it's there. Older flags give way if the sledge couldn't pass
// both.
pub fn toggle_flag(flags: [Spot], spot: Spot) -> List<Spot> {
  if flags.has(spot) { return flags.filter(flag => flag != spot) }
  flags.filter(flag => flag.leads_to(spot) or spot.leads_to(flag)) + [spot]
}
