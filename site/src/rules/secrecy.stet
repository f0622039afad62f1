// Proves that a chart gives away nothing but its clues. Nothing calls these functions.
//
// Each takes two games that look the same, and makes one move in both. If the first game's clues
// still allow the second's cards, the two still look the same. New games look the same, so that
// holds for a whole crossing, and whatever is worked out from a chart can't depend on a hidden
// card.
part of game

pub fn drilling_hides_the_rest(edit real: Game, edit twin: Game, spot: Spot) -> Bool {
  require real.chart == twin.chart
  claim result

  _ = real.drill(spot) catch _ {}
  _ = twin.drill(spot) catch _ {}
  not could_be(real.chart, twin.river) or real.chart == twin.chart
}

// Planks give no clue, so here the two look the same whatever their cards, and are refused alike.
pub fn planking_hides_everything(edit real: Game, edit twin: Game, spot: Spot) -> Bool {
  require real.chart == twin.chart
  claim result

  var real_refusal: Refusal? = none, twin_refusal: Refusal? = none
  _ = real.plank(spot) catch why { real_refusal = why }
  _ = twin.plank(spot) catch why { twin_refusal = why }
  real.chart == twin.chart and real_refusal == twin_refusal
}

// Nor does taking them up, even from under the sledge.
pub fn taking_up_hides_everything(edit real: Game, edit twin: Game, spot: Spot) -> Bool {
  require real.chart == twin.chart
  claim result

  var real_refusal: Refusal? = none, twin_refusal: Refusal? = none
  _ = real.take_up(spot) catch why { real_refusal = why }
  _ = twin.take_up(spot) catch why { twin_refusal = why }
  real.chart == twin.chart and real_refusal == twin_refusal
}

pub fn hauling_hides_the_rest(edit real: Game, edit twin: Game, roll: Roll, route: Route) -> Bool {
  require real.chart == twin.chart
  claim result

  spec morning = real.chart
  _ = real.haul(roll, route) catch _ {}
  _ = twin.haul(roll, route) catch _ { return real.chart == twin.chart }
  if not could_be(real.chart, twin.river) { return true }

  // The twin's cards made the same sounds, so its sledge went as far and left the same record.
  prove every stretch in max(morning.trail.size - 1, 0)..real.chart.trail.size {
    spot = route.spot(stretch)
    real.chart.clue(spot).allows(twin.river.thickness(spot))
      and sounds_alike(twin.river.thickness(spot), real.river, morning, roll, spot)
  }

  prove every stretch in 0..min(real.chart.trail.size, twin.chart.trail.size) {
    real.chart.trail[stretch] == twin.chart.trail[stretch]
  }

  prove real.chart.trail.size == twin.chart.trail.size
  prove real.chart.trail == twin.chart.trail
  prove real.chart.fate == twin.chart.fate
  prove every spot: Spot {
    every thickness: Thickness {
      real.chart.clue(spot).allows(thickness) == twin.chart.clue(spot).allows(thickness)
    }
  }

  prove every i in 0..card_count { real.chart.clues[i] == twin.chart.clues[i] } by {
    same_range(real.chart.clue(Spot.at(i)), twin.chart.clue(Spot.at(i)))
  }

  prove real.chart.clues == twin.chart.clues
  real.chart == twin.chart
}

proof fn same_range(one: Clue, other: Clue) {
  require thinnest <= one.least <= one.most <= thickest
  require thinnest <= other.least <= other.most <= thickest
  require every thickness: Thickness { one.allows(thickness) == other.allows(thickness) }
  claim one == other
}

fn could_be(chart: Chart, cards: River) -> Bool {
  claim result == (every i in 0..card_count { chart.clues[i].allows(cards.cards[i]) })

  for i in 0..card_count {
    if not chart.clues[i].allows(cards.cards[i]) { return false }
  }

  true
}
