// Every player is told that some way over is 14 thick or more. So each stretch has such a card.
import ../rules/chart { Chart }
import ../rules/deal { ford_thickness }
import ../rules/ice { Clue }
import ../rules/river { Lane, River, Spot, Thickness, lane_count }

// What the ferryman takes a card to be. It's more than its clue says only if the rest of its
// stretch is too thin for that way.
pub fn reckon(chart: Chart, spot: Spot) -> Clue {
  // Of the thicknesses that the clue allows, it keeps just those that would keep the promise there.
  claim if chart.clue(spot).most >= 14 {
    every thickness: Thickness {
      result.allows(thickness)
        == (chart.clue(spot).allows(thickness)
          and (thickness >= 14
            or (any lane: Lane {
              lane != spot.lane and chart.clue(Spot { ..spot, lane }).most >= 14
            })))
    }
  } else {
    result == chart.clue(spot)
  }

  // He never rules out the truth, on any river that keeps the promise and fits the clues.
  claim every cards: River {
    if deal.is_thick_somewhere(cards, spot.stretch) and fits(chart, cards) {
      result.allows(cards.thickness(spot))
    }
  }

  clue = chart.clue(spot)
  if clue.most < ford_thickness { return clue }
  for lane in 0..lane_count {
    if lane != spot.lane and chart.clue(Spot { ..spot, lane }).most >= ford_thickness {
      return clue
    }
  }

  Clue { ..clue, least: max(clue.least, ford_thickness) }
}

spec fn fits(chart: Chart, cards: River) -> Bool {
  every spot: Spot { chart.clue(spot).allows(cards.thickness(spot)) }
}
