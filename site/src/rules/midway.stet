// What's true partway through a haul, before the sledge has stopped. Only the proof uses these.
part of game

spec fn is_rolling(chart: Chart, morning: Chart, roll: Roll, route: Route, steps: Int) -> Bool {
  reached = morning.trail.size + steps
  is_in_place = match chart.fate {
    :crossing => chart.trail.size == reached
    :delivered => chart.trail.size == stretch_count and reached > stretch_count
    :sunk => morning.trail.size <= chart.trail.size <= reached
    :thawed => false
  }

  is_in_place
    and chart.can_follow(route)
    and chart.days_used == morning.days_used + 1
    and chart.horses == roll.horses()
    and chart.bell == morning.bell
    and chart.coins == morning.coins
    and chart.holes == morning.holes
    and chart.planks == morning.planks
}

// Each card that the sledge has been on today has borne the team, but has no new strain yet.
spec fn has_noted_arrivals(chart: Chart, river: River, morning: Chart, route: Route) -> Bool {
  every stretch, visit in chart.trail {
    if stretch < morning.trail.size - 1 {
      visit == morning.trail[stretch]
    } else {
      spot = route.spot(stretch)
      before = morning.trail.get(stretch) else Visit { spot }
      burden = morning.burden(spot, chart.horses)
      visit == Visit {
        spot,
        strain: before.strain,
        worst: if burden.total() > before.worst.total() { burden } else { before.worst },
        sound: ice.sound_under(river.thickness(spot), burden),
      }
    }
  }
}

spec fn has_heard_arrivals(chart: Chart, river: River, morning: Chart, route: Route) -> Bool {
  every spot: Spot {
    if route.passes(spot) and morning.trail.size - 1 <= spot.stretch < chart.trail.size {
      burden = morning.burden(spot, chart.horses)
      chart.clue(spot)
        == morning.clue(spot).after(burden, ice.sound_under(river.thickness(spot), burden))
    } else {
      chart.clue(spot) == morning.clue(spot)
    }
  }
}
