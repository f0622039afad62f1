// The canvas, with a clear button over each card for the pointer, the keyboard and screen readers.
import ../play
import ../rules/chart { plank_price }
import ../rules/river { Spot }
import ../words
import ./canvas { Canvas }
import ./cursor
import ./hold { HeldTip }
import ./lookout { Lookout }
import ./stage

pub view Board() {
  <div class="board" style.aspect-ratio="{stage.layout.width} / {stage.layout.height}">
    <Canvas/>
    <Lookout/>
    <div role="group" aria-label="Thickness cards" on.keydown={cursor.move(event)}>
      for i, spot in river.spots key i { <Card spot={spot}/> }
    </div>
    if hold.card is some(spot) and tip(spot) is some(said) { <HeldTip spot={spot} said={said}/> }
  </div>
}

view Card(spot: Spot) {
  center = stage.layout.center(spot)
  face = match play.revealed {
    some(cards) => "{cards.thickness(spot)} thick"
    none => words.card(play.chart, play.belief, spot, play.horses)
  }

  planked = if play.chart.planks.has(spot) { ", planked" } else { "" }

  <button
    id={stage.card_id(spot)}
    class="plain ice-card"
    aria-disabled={play.chart.is_over()}
    class.on-route={is_on_route(spot)}
    aria-label="{spot.name()}: {face}{planked}{part_played(spot)}"
    data-tip={tip(spot)}
    style.left="{center.x / stage.layout.width * 100.0}%"
    style.top="{center.y / stage.layout.height * 100.0}%"
    style.width="{stage.layout.cell_width / stage.layout.width * 100.0}%"
    style.height="{stage.layout.cell_height / stage.layout.height * 100.0}%"
    tabindex={if spot == cursor.card { 0 } else { -1 }}
    on.focus={cursor.rest_on(spot)}
    on.pointerdown={hold.press(event, spot)}
    on.pointerup={hold.release()}
    on.pointercancel={hold.release()}
    on.contextmenu={if event.touch { event.prevent_default() }}
    on.click={if not hold.is_ended_by(event) { play.choose(spot) }}
  ></button>
}

fn is_on_route(spot: Spot) -> Bool {
  not play.chart.is_over()
    and play.plan.route.passes(spot)
    and spot.stretch >= play.chart.trail.size
}

fn part_played(spot: Spot) -> Text {
  if play.revealed is not none {
    margin = play.margins.first_where(it => it.spot == spot) else return ""
    return ", {words.spare(margin.spare)}"
  }

  if play.chart.underfoot() is some(here) and here.spot == spot {
    return ", under the sledge with strain {here.strain}"
  }

  if play.flags_ahead.has(spot) {
    ", flagged"
  } else if is_on_route(spot) {
    ", on the route"
  } else {
    ""
  }
}

fn tip(spot: Spot) -> Text? {
  chart = play.chart
  if play.haul.running or chart.is_over() or not chart.can_reach(spot) { return none }
  odds = words.odds(chart, play.belief, spot, play.horses) + plank_offer(spot) + stop_odds(spot)
  if play.tool != :drill or chart.drill_refusal(spot) is not none { return odds }
  "{odds} Drill for {words.coins(chart.drill_price(spot))}."
}

fn plank_offer(spot: Spot) -> Text {
  if play.tool == :plank and play.chart.take_up_refusal(spot) is none {
    return " Take up its planks for {words.coins(plank_price)} back."
  }

  if not play.plank_sites.has(spot) { return "" }
  " {words.odds_with_planks(play.chart, play.belief, spot, play.horses)}"
}

fn stop_odds(spot: Spot) -> Text {
  if not is_on_route(spot) { return "" }
  chance = play.plan.stops.get(spot.stretch + 1 - play.chart.trail.size) else return ""
  " The dice stop you here {words.percent(chance)} of the time."
}
