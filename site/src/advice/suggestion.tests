import ../rules/deal { RiverNumber }
import ../rules/game { Game }
import ../rules/ice { Clue }
import ../rules/river { River, Thickness }
import ../rules/samples { at, river_of }

fn route_for(chart: Chart, horses: Team, flags: [Spot] = []) -> Route {
  suggest(chart, Belief(chart), horses, flags)
}

test "the route goes to a thick hole, and keeps well away from a thin one" {
  var game = Game(river_of(15, [("F4", 22), ("E9", 6)]), :church)
  game.drill(at("F4"))
  expect route_for(game.chart, 3).passes(at("F4"))
  game.drill(at("E9"))
  expect route_for(game.chart, 3).lanes[8] <= 1
}

test "a new flag pulls up those that it can't be joined to" {
  flags = toggle_flag([at("A1"), at("A5"), at("B6"), at("F12")], at("D6"))
  expect flags == [at("A1"), at("F12"), at("D6")]
  expect toggle_flag(flags, at("F12")) == [at("A1"), at("D6")]
}

type Step = drill(Spot) | plank(Spot) | take_up_latest | flag(Spot) | haul(Team)

fn Step.play(self, edit game: Game, edit flags: List<Spot>) {
  match self {
    :drill(spot) => if game.chart.drill_refusal(spot) is none { game.drill(spot) }
    :plank(spot) => if game.chart.plank_refusal(spot) is none { game.plank(spot) }
    :take_up_latest => if game.chart.planks.last() is some(spot) {
      if game.chart.take_up_refusal(spot) is none { game.take_up(spot) }
    }
    :flag(spot) => if game.chart.can_reach(spot) { flags = toggle_flag(flags, spot) }
    :haul(horses) => if not game.chart.is_over() {
      _ = game.haul(
        team.roll(1, game.chart.days_used, horses),
        route_for(game.chart, horses, flags),
      )
    }
  }
}

test "the route starts from the sledge and passes every flag ahead" (
  number: RiverNumber,
  steps: List<Step>,
  horses: Team,
) {
  var game = Game(deal.deal(number), :chapel), flags = List<Spot>()
  for step in steps { step.play(edit game, edit flags) }
  suggested = route_for(game.chart, horses, flags)
  expect game.chart.can_follow(suggested)
  expect flags.all(flag => flag.stretch < game.chart.trail.size or suggested.passes(flag))
}

test "changing every card that hasn't been drilled or crossed changes no suggestion" (
  number: RiverNumber,
  steps: List<Step>,
  elsewhere: Thickness,
) {
  dealt = deal.deal(number)
  var game = Game(dealt, :chapel), flags = List<Spot>()
  for step in steps { step.play(edit game, edit flags) }

  seen = game.chart.holes + game.chart.trail.map(visit => visit.spot)
  changed = River.of(spot => if seen.has(spot) { dealt.thickness(spot) } else { elsewhere })
  var twin = Game(changed, :chapel), twin_flags = List<Spot>()
  for step in steps { step.play(edit twin, edit twin_flags) }
  expect twin.chart == game.chart
  expect route_for(twin.chart, 3, twin_flags) == route_for(game.chart, 3, flags)
}

test "it never leads over a card that's known to break, if there's a way round" (
  way_round: List<river.Lane>,
  holes: List<(Spot, Thickness)>,
  horses: Team,
) {
  var lanes: List<river.Lane> = [way_round.first() else 0]
  for stretch in 1..stretch_count {
    wanted = way_round.get(stretch) else 0
    lanes.push(lanes[stretch - 1] + (wanted - lanes[stretch - 1]).clamp(-1, 1))
  }

  var chart = Chart { bell: :great }
  for (spot, thickness) in holes {
    if lanes[spot.stretch] != spot.lane { chart.clues[spot.index()] = Clue.exactly(thickness) }
  }

  suggested = route_for(chart, horses)
  for stretch in 0..stretch_count {
    expect chart.clue(suggested.spot(stretch)).most >= 7 + 2 * horses
  }
}

test "the route takes planks that open a way, and leaves those that don't help" {
  var game = Game(river_of(20, [("D1", 8), ("E1", 9), ("F1", 11)]), :church)
  for name in ["D1", "E1", "F1"] { game.drill(at(name)) }

  // Each of the three would break under a load of 12. Planks are enough for F1, and not for D1.
  for name in ["D1", "F1"] { game.plank(at(name)) }
  expect route_for(game.chart, 3, [at("E2")]).passes(at("F1"))
  expect not route_for(game.chart, 3).passes(at("D1"))
}
