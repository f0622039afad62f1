import ../advice/belief { Belief }
import ../advice/forecast { Forecast }
import ../rules/chart { Chart }
import ../rules/river { Spot }
import ../rules/team { Team }
import ./layout { Layout }

// All that the picture shows.
pub data Scene { layout: Layout, chart: Chart, belief: Belief, plan: Forecast, flags: List<Spot> }

// The thickness on a card that is face up.
pub fn Scene.face(self, spot: Spot) -> Int? {
  if @chart.clue(spot).is_exact() { @chart.clue(spot).least } else { none }
}
