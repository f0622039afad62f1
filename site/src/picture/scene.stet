import ../advice/belief { Belief }
import ../advice/forecast { Forecast }
import ../rules/chart { Chart }
import ../rules/river { Spot }
import ../rules/team { Team }
import ./layout { Layout, Point }

// All that the picture shows.
pub data Scene {
  layout: Layout,
  chart: Chart,
  belief: Belief,
  plan: Forecast,
  flags: List<Spot>,
  is_hauling: Bool,
}

// The thickness on a card that is face up.
pub fn Scene.face(self, spot: Spot) -> Int? {
  if @chart.clue(spot).is_exact() { @chart.clue(spot).least } else { none }
}

pub fn Scene.sledge_place(self) -> Point {
  if @chart.underfoot() is some(here) { return @layout.center(here.spot) }
  if @chart.fate == :delivered { @layout.far_bank() } else { @layout.near_bank() }
}

// A card that the sledge has missed its chance at is drawn faintly.
pub fn Scene.is_in_play(self, spot: Spot) -> Bool {
  @chart.can_reach(spot) or @chart.trail.any(visit => visit.spot == spot)
}

pub fn Scene.is_under_sledge(self, spot: Spot) -> Bool { @chart.underfoot()?.spot == spot }
