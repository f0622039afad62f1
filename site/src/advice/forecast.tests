import ../rules/deal
import ../rules/game { Game }
import ../rules/samples { at, river_of, straight }
import ../rules/team { Bell, Roll }

// The risk to two horses on lane A, when its first three cards have been drilled.
fn risk_over(cards: [(Str, river.Thickness)]) -> F64 {
  var game = Game(river_of(20, cards), :church)
  for name in ["A1", "A2", "A3"] { game.drill(at(name)) }
  risk_today(game.chart, Belief(game.chart), 2, straight(0))
}

test "on drilled ice, the risk is just that of the dice" {
  // Two horses weigh 10 with the bell. Of 36 rolls, 18 go one card, 14 go two and 1 goes three.
  expect risk_over([]) == 0.0
  expect risk_over([("A2", 11)]).is_near(14.0 / 36.0, 1e-9)
  expect risk_over([("A2", 9)]).is_near(15.0 / 36.0, 1e-9)
  expect risk_over([("A1", 10), ("A3", 11)]).is_near(19.0 / 36.0, 1e-9)
}

test "the strained card under the sledge counts too" {
  var game = Game(river_of(20, [("A1", 12)]), :church)
  for name in ["A1", "A2", "A3"] { game.drill(at(name)) }
  _ = game.haul(Roll { dice: [2, 2] }, straight(0))
  game.drill(at("A4"))
  risks = [1, 2, 3].map(horses => {
    risk_today(game.chart, Belief(game.chart), Team(horses), straight(0))
  })

  expect risks[0] == 0.0
  expect risks[1].is_near(3.0 / 36.0, 1e-9) and risks[2].is_near(1.0, 1e-9)
}

test "the chance of being in time counts only the days and the steps that are left" {
  var game = Game(river_of(20), :church)
  for _ in 0..4 { _ = game.haul(Roll { dice: [4, 4, 4] }, straight(0)) }

  // One step and two days are left, and one horse moves on half of its rolls.
  plan = forecast(game.chart, Belief(game.chart), 1, [])
  expect plan.in_time == 0.75 and plan.stops == [0.5, 0.5]
}

data Season { delivered: Int = 0, sunk: Int = 0, foretold: F64 = 0.0 }

// Plays many rivers as a sensible person might, drilling up to this many holes a day.
fn play_season(bell: Bell, holes_a_day: Int, rivers: Int) -> Season {
  var season = Season {}
  for number in 1..=rivers {
    var game = Game(deal.deal(number), bell)
    while not game.chart.is_over() {
      for _ in 0..holes_a_day { drill_ahead(edit game) }
      plan = best_plan(game.chart)
      season.foretold += plan.risk
      _ = game.haul(team.roll(number, game.chart.days_used, plan.horses), plan.route)
    }

    if game.chart.fate == :delivered { season.delivered += 1 }
    if game.chart.fate == :sunk { season.sunk += 1 }
  }

  season
}

fn best_plan(chart: Chart) -> Forecast {
  belief = Belief(chart)
  plans = List.filled_by(5, i => forecast(chart, belief, i + 1, []))
  plans.max_by(plan => (1.0 - plan.risk).powi(2) * (plan.in_time + 0.3)) else panic("no teams")
}

// Drills the cheap card on the route that's likeliest to break, if there's much doubt about it.
fn drill_ahead(edit game: Game) {
  chart = copy game.chart
  belief = Belief(chart)
  route = suggestion.suggest(chart, belief, 3, [])
  cheap = river.spots.filter(spot => {
    route.passes(spot) and chart.drill_refusal(spot) is none and chart.drill_price(spot) == 1
  })

  ahead = cheap.filter(spot => spot.stretch >= chart.trail.size)
  spot =
    ahead.min_by(spot => belief.chance_to_hold(spot, chart.burden(spot, 3).stopped())) else return
  if belief.chance_to_hold(spot, chart.burden(spot, 3).stopped()) < 0.95 { game.drill(spot) }
}

// He doesn't count on a ford lying beside any thin ice, so he errs a little on the gloomy side.
test "over many crossings, about as many sledges sink as the ferryman foretold" {
  set_time_limit(120s)
  season = play_season(:church, each(0, 2), 400)
  expect 0.75 * season.foretold < F64(season.sunk) < 1.05 * season.foretold
}

test "drilling pays, and a heavier bell is harder" {
  set_time_limit(120s)
  blind = play_season(:church, 0, 60).delivered
  [chapel, church, great] =
    Bell.all.map(bell => play_season(bell, 3, 60).delivered) else panic("three bells")
  expect chapel > church > great > 15
  expect church > 2 * blind
}
