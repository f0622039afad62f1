// A card in words: the name that a screen reader is told, and its tip.
import ../advice/belief { Belief }
import ../picture/scene { Scene }
import ../play { Tool }
import ../rules/chart { Chart, plank_price }
import ../rules/ice { Burden }
import ../rules/river { Spot }
import ../rules/team { Team }
import ../words

// All that a card shows, as in "C2: 18 thick, holds, planked, on the route".
pub fn name(scene: Scene, spot: Spot) -> Text {
  thickness = match scene.revealed {
    some(cards) => "{cards.thickness(spot)} thick"
    none => what_is_known(scene.chart, scene.belief, spot, scene.horses())
  }

  planks: Text? = if scene.chart.planks.has(spot) { "planked" } else { none }
  "{spot.name()}: {joined([thickness, planks, part_played(scene, spot)], ", ")}"
}

pub fn what_is_known(chart: Chart, belief: Belief, spot: Spot, team: Team) -> Text {
  clue = chart.clue(spot)
  if words.footing(chart, spot, team) is some(known) { return "{clue.least} thick, {known.label}" }
  if not clue.is_blank() { return "{words.clue_label(clue)} thick" }
  if words.guess_at(belief, spot) is some(guess) { "perhaps {guess} thick" } else { "face down" }
}

fn part_played(scene: Scene, spot: Spot) -> Text? {
  if scene.revealed is not none {
    margin = try scene.margins.first_where(it => it.spot == spot)
    return words.spare(margin.spare)
  }

  if scene.chart.underfoot() is some(here) and here.spot == spot {
    return "under the sledge with strain {here.strain}"
  }

  if scene.flags.has(spot) { return "flagged" }
  if scene.is_on_route(spot) { "on the route" } else { none }
}

// A card's chances, and what a pick with this tool would do to it.
pub fn tip(scene: Scene, tool: Tool, spot: Spot) -> Text? {
  if scene.is_hauling or scene.chart.is_over() or not scene.chart.can_reach(spot) { return none }
  sentences: List<Text?> = [
    odds(scene.chart, scene.belief, spot, scene.horses()),
    if tool == :planks { plank_offer(scene, spot) } else { none },
    stop_odds(scene, spot),
    if tool == :drill { drill_offer(scene.chart, spot) } else { none },
  ]

  joined(sentences, " ")
}

fn odds(chart: Chart, belief: Belief, spot: Spot, team: Team) -> Text {
  "{spot.name()} holds {words.horses(team)}: {chances(belief, spot, chart.burden(spot, team))}."
}

fn plank_offer(scene: Scene, spot: Spot) -> Text? {
  if scene.chart.take_up_refusal(spot) is none {
    return "Take up its planks for {words.coins(plank_price)} back."
  }

  if not scene.plank_sites.has(spot) { return none }
  eased = scene.chart.burden(spot, scene.horses()).planked()
  "With planks, for {words.coins(plank_price)}: {chances(scene.belief, spot, eased)}."
}

fn stop_odds(scene: Scene, spot: Spot) -> Text? {
  if not scene.is_on_route(spot) { return none }
  chance = try scene.plan.stops.get(scene.chart.steps_to(spot.stretch))
  "The dice stop you here {words.percent(chance)} of the time."
}

fn drill_offer(chart: Chart, spot: Spot) -> Text? {
  if chart.drill_refusal(spot) is not none { return none }
  "Drill for {words.coins(chart.drill_price(spot))}."
}

fn chances(belief: Belief, spot: Spot, burden: Burden) -> Text {
  passing = words.percent(belief.chance_to_hold(spot, burden))
  stopping = words.percent(belief.chance_to_hold(spot, burden.stopped()))
  "{passing} passing, {stopping} stopping"
}

fn joined(parts: [Text?], separator: Str) -> Text { parts.filter_map(it => it).join(separator) }
