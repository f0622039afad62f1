// The ferryman's route. Everything here works from a chart, and a chart has no hidden cards in it.
import ../rules/chart { Chart }
import ../rules/river { Spot, stretch_count }
import ../rules/route { Route }
import ../rules/team { Team }
import ./belief { Belief }
import ./cheapest { Toll, Tolls }
import ./pace

// Each of these outweighs a whole route of the next. So the route starts from the sledge, then
// keeps to the flags, then avoids cards that are known to break, and only then weighs the risks.
const off_trail_toll = 1_000_000_000_000
const off_flag_toll = 10_000_000_000
const sure_break_toll = 100_000_000
const worst_risk_toll = 1_000_000

// The safest route for this team that passes the player's flags.
pub fn suggest(chart: Chart, belief: Belief, horses: Team, flags: [Spot]) -> Route {
  stops = pace.stop_chances(horses, stretch_count)
  cheapest.cheapest(Tolls.of(spot => {
    if chart.trail.get(spot.stretch) is some(visit) {
      return if visit.spot == spot { 0 } else { off_trail_toll }
    }

    if flags.any(flag => flag.stretch == spot.stretch and flag != spot) { return off_flag_toll }
    risk_toll(chart, belief, horses, spot, stops[spot.stretch + 1 - chart.trail.size])
  }))
}

// Chances multiply along a route, so their logarithms are what add up.
fn risk_toll(chart: Chart, belief: Belief, horses: Team, spot: Spot, stop_chance: F64) -> Toll {
  passing = chart.burden(spot, horses)
  if chart.clue(spot).verdict(passing) == :breaks { return sure_break_toll }
  holds = (1.0 - stop_chance) * belief.chance_to_hold(spot, passing)
    + stop_chance * belief.chance_to_hold(spot, passing.stopped())
  (-holds.ln() * 10_000.0).to_int_clamped(0, worst_risk_toll)
}

// Plants a flag, or pulls it up if it's there. Older flags give way if the sledge couldn't pass
// both.
pub fn toggle_flag(flags: [Spot], spot: Spot) -> List<Spot> {
  if flags.has(spot) { return flags.filter(flag => flag != spot) }
  flags.filter(flag => flag.leads_to(spot) or spot.leads_to(flag)) + [spot]
}
