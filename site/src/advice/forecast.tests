import ../rules/deal
import ../rules/game { Game }
import ../rules/ice
import ../rules/samples { at, river_of, straight }
import ../rules/team { Bell, Roll }

// The risk to two horses on lane A, when its first three cards have been drilled.
fn risk_over(cards: [(Str, river.Thickness)]) -> F64 {
  var game = Game(river_of(20, cards), :church)
  for name in ["A1", "A2", "A3"] { game.drill(at(name)) }
  risk_today(game.chart, Belief(game.chart), 2, straight(0))
}

test "on drilled ice, the risk is just that of the dice" {
  // Two horses weigh 10 with the bell. Of 36 rolls, 18 go one card, 14 go two and 1 goes three.
  expect risk_over([]) == 0.0
  expect risk_over([("A2", 11)]).is_near(14.0 / 36.0, 1e-9)
  expect risk_over([("A2", 9)]).is_near(15.0 / 36.0, 1e-9)
  expect risk_over([("A1", 10), ("A3", 11)]).is_near(19.0 / 36.0, 1e-9)
}

test "the strained card under the sledge counts too" {
  var game = Game(river_of(20, [("A1", 12)]), :church)
  for name in ["A1", "A2", "A3"] { game.drill(at(name)) }
  _ = game.haul(Roll { dice: [2, 2] }, straight(0))
  game.drill(at("A4"))
  risks = [1, 2, 3].map(horses => {
    risk_today(game.chart, Belief(game.chart), Team(horses), straight(0))
  })

  expect risks[0] == 0.0
  expect risks[1].is_near(3.0 / 36.0, 1e-9) and risks[2].is_near(1.0, 1e-9)
}

test "the risk counts planks under the sledge, and planks ahead" {
  var game = Game(river_of(20, [("A1", 11), ("A3", 8)]), :church)
  _ = game.haul(Roll { dice: [4] }, straight(0))
  for name in ["A1", "A2", "A3", "A4"] { game.drill(at(name)) }
  expect risk_today(game.chart, Belief(game.chart), 2, straight(0)).is_near(1.0, 1e-9)

  // Two horses weigh 7 on planks. Of their 36 rolls, 14 stop on A3 and 1 passes it.
  game.plank(at("A1"))
  expect risk_today(game.chart, Belief(game.chart), 2, straight(0)).is_near(15.0 / 36.0, 1e-9)
  game.plank(at("A3"))
  expect risk_today(game.chart, Belief(game.chart), 2, straight(0)).is_near(14.0 / 36.0, 1e-9)
}

test "the chance of being in time counts only the days and the steps that are left" {
  var game = Game(river_of(20), :church)
  for _ in 0..4 { _ = game.haul(Roll { dice: [4, 4, 4] }, straight(0)) }

  // One step and two days are left, and one horse moves on half of its rolls.
  plan = forecast(game.chart, Belief(game.chart), 1, [])
  expect plan.in_time == 0.75 and plan.stops == [0.5, 0.5]
}

// How many rolls of this many dice give each total, with one such roll to stand for them all.
fn rolls_by_total(horses: Team) -> List<(Roll, Int)> {
  var totals = Map<Int, (Roll, Int)>()
  for code in 0..6.pow(horses) {
    roll = Roll { dice: List.filled_by(horses, i => 1 + code / 6.pow(i) % 6) }
    totals.get_or_insert(roll.pips(), (roll, 0)).1 += 1
  }

  totals.values()
}

test "once every card is known, each team's odds are what its own dice do on its own route" (
  number: deal.RiverNumber,
  bell: Bell,
  flag: Spot,
  planks: List<Spot>,
) {
  set_time_limit(120s)
  cards = deal.deal(number)
  var morning = Game(cards, bell)
  for spot in planks {
    if morning.chart.plank_refusal(spot) is none { morning.plank(spot) }
  }

  known = Chart { ..morning.chart, clues: cards.cards.map(card => ice.Clue.exactly(card)) }
  belief = Belief(known)
  for horses in 1..=5 {
    plan = forecast(known, belief, horses, [flag])
    var sinkings = 0.0, stops = List.filled(plan.stops.size, 0.0)
    for (roll, count) in rolls_by_total(horses) {
      share = F64(count) / F64(6.pow(horses))
      var game = copy morning
      _ = game.haul(roll, plan.route)
      if game.chart.fate == :sunk { sinkings += share }
      stops[roll.distance()] += share
    }

    expect plan.risk.is_near(sinkings, 1e-9)
    for distance, chance in stops { expect plan.stops[distance].is_near(chance, 1e-9) }
    expect plan.in_time == pace.chance_in_time(horses, 13, 6)
  }
}

// Lanes A and F are the only ways over, and each has one card that this team can pass but not stop
// on.
test "each team is led over the weak card that its own dice are less likely to stop on" {
  horses = Team(each(1..=5))
  stops = pace.stop_chances(horses, 12)
  for on_a in 0..8 {
    for on_f in 0..8 {
      if stops[on_a + 1] > stops[on_f + 1] - 0.001 { continue }
      weak = [Spot { stretch: on_a, lane: 0 }, Spot { stretch: on_f, lane: 5 }]
      load = team.load(:church, horses)
      clues = river.spots.map(spot => {
        ice.Clue.exactly(
          if weak.has(spot) { load } else if spot.lane is 0 | 5 { load + 2 } else { 4 }
        )
      })

      known = Chart { bell: :church, clues }
      expect forecast(known, Belief(known), horses, []).route == straight(0)
    }
  }
}

data Season { delivered: Int = 0, sunk: Int = 0, foretold: F64 = 0.0 }

// Plays many rivers as a sensible person might, drilling up to this many holes a day.
fn play_season(bell: Bell, holes_a_day: Int, rivers: Int) -> Season {
  var season = Season {}
  for number in 1..=rivers {
    var game = Game(deal.deal(number), bell)
    while not game.chart.is_over() {
      for _ in 0..holes_a_day { drill_ahead(edit game) }
      plan = best_plan(game.chart)
      season.foretold += plan.risk
      _ = game.haul(team.roll(number, game.chart.days_used, plan.horses), plan.route)
    }

    if game.chart.fate == :delivered { season.delivered += 1 }
    if game.chart.fate == :sunk { season.sunk += 1 }
  }

  season
}

fn best_plan(chart: Chart) -> Forecast {
  belief = Belief(chart)
  plans = List.filled_by(5, i => forecast(chart, belief, i + 1, []))
  plans.max_by(plan => (1.0 - plan.risk).powi(2) * (plan.in_time + 0.3)) else panic("no teams")
}

// Drills the cheap card on the route that's likeliest to break, if there's much doubt about it.
fn drill_ahead(edit game: Game) {
  chart = copy game.chart
  belief = Belief(chart)
  route = suggestion.suggest(chart, belief, 3, [])
  cheap = river.spots.filter(spot => {
    route.passes(spot) and chart.drill_refusal(spot) is none and chart.drill_price(spot) == 1
  })

  ahead = cheap.filter(spot => spot.stretch >= chart.trail.size)
  spot =
    ahead.min_by(spot => belief.chance_to_hold(spot, chart.burden(spot, 3).stopped())) else return
  if belief.chance_to_hold(spot, chart.burden(spot, 3).stopped()) < 0.95 { game.drill(spot) }
}

// He counts on the ford only when five cards of a stretch are thin, so he's a little gloomy.
test "over many crossings, about as many sledges sink as the ferryman foretold" {
  set_time_limit(120s)
  season = play_season(:church, each(0, 2), 400)
  expect 0.75 * season.foretold < F64(season.sunk) < 1.05 * season.foretold
}

test "drilling pays, and a heavier bell is harder" {
  set_time_limit(120s)
  blind = play_season(:church, 0, 60).delivered
  [chapel, church, great] =
    Bell.all.map(bell => play_season(bell, 3, 60).delivered) else panic("three bells")
  expect chapel > church > great > 15
  expect church > 2 * blind
}
