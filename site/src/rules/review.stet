// How close each stretch came to breaking, which can be told only once the cards are turned over.
import ./chart { Chart }
import ./ice { Burden }
import ./river { River, Spot, Thickness }

// `spare` is how much more the card could have borne at its worst moment. It's below 0 if it broke.
pub data Margin { spot: Spot, thickness: Thickness, worst: Burden, spare: Int, is_planked: Bool }

pub fn margins(chart: Chart, cards: River) -> List<Margin> {
  claim result.size == chart.trail.size
  claim every i, margin in result {
    margin.spot == chart.trail[i].spot
      and margin.worst == chart.trail[i].worst
      and margin.thickness == cards.thickness(margin.spot)
      and margin.spare == margin.thickness - margin.worst.strain - margin.worst.load
      and margin.is_planked == chart.planks.has(margin.spot)
  }

  chart.trail.map(visit => {
    thickness = cards.thickness(visit.spot)
    Margin {
      spot: visit.spot,
      thickness,
      worst: visit.worst,
      spare: thickness - visit.worst.total(),
      is_planked: chart.planks.has(visit.spot),
    }
  })
}

// The earliest, if several tie.
pub fn closest(all: [Margin]) -> Margin? {
  claim (result is none) == all.is_empty()
  claim if result is some(found) {
    all.has(found) and (every other in all { found.spare <= other.spare })
  }

  all.min_by(margin => margin.spare)
}
