import ../advice/belief { Belief }
import ../advice/forecast { Forecast }
import ../rules/chart { Chart }
import ../rules/review { Margin }
import ../rules/river { River, Spot }
import ../rules/team { Team }
import ./layout { Layout, Point }

// All that the picture shows.
pub data Scene {
  layout: Layout,
  chart: Chart,
  belief: Belief,
  plan: Forecast,
  flags: List<Spot>,
  plank_sites: List<Spot>,
  is_hauling: Bool,
  revealed: River?,
  margins: List<Margin>,
}

// The thickness on a card that is face up.
pub fn Scene.face(self, spot: Spot) -> Int? {
  if @revealed is some(cards) { return cards.thickness(spot) }
  if @chart.clue(spot).is_exact() { @chart.clue(spot).least } else { none }
}

pub fn Scene.sledge_place(self) -> Point {
  if @chart.underfoot() is some(here) { return @layout.center(here.spot) }
  if @chart.fate == :delivered { @layout.far_bank() } else { @layout.near_bank() }
}

// Cards that the sledge has missed are drawn faintly, so that those that matter stand out.
pub fn Scene.brightness(self, spot: Spot) -> F64 {
  if @has_visited(spot) { return 1.0 }
  if @revealed is not none { return 0.88 }
  if @is_too_far_for_planks(spot) { return 0.6 }
  if @chart.can_reach(spot) { 1.0 } else { 0.45 }
}

// It's true of no card unless a nearer one could be planked right now.
pub fn Scene.is_too_far_for_planks(self, spot: Spot) -> Bool {
  not @plank_sites.is_empty() and @chart.plank_refusal(spot) == :too_far
}

// Whether it's one of the route's cards that the sledge has yet to reach.
pub fn Scene.is_on_route(self, spot: Spot) -> Bool {
  not @chart.is_over() and @plan.route.passes(spot) and @chart.is_ahead(spot)
}

pub fn Scene.route_ahead(self) -> List<Spot> { river.spots.filter(spot => @is_on_route(spot)) }

pub fn Scene.is_under_sledge(self, spot: Spot) -> Bool { @chart.underfoot()?.spot == spot }

pub fn Scene.has_visited(self, spot: Spot) -> Bool { @chart.trail.any(visit => visit.spot == spot) }

// The team that's chosen for today, or the one that made the last haul.
pub fn Scene.horses(self) -> Team {
  if @chart.is_over() { @chart.horses } else { @plan.horses }
}
