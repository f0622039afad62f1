// The state of the page, and what the player can do to it.
import storage
import ./advice/belief { Belief }
import ./advice/forecast
import ./advice/suggestion
import ./rules/deal { RiverNumber }
import ./rules/logbook { Crossing, Logbook, Move }
import ./rules/river { Spot }
import ./rules/team { Team }
import ./words

var first_river = any_river()

live saved =
  storage.slot("logbook", Logbook { crossing: Crossing { river: @first_river, bell: :church } })

// What choosing a card does.
pub type Tool = drill | flag

pub var horses: Team = 3
pub var tool = Tool.drill
var flags = List<Spot>()

// The latest thing that happened, or why it couldn't.
pub var news: Text? = none

pub live crossing = @saved.value.crossing
live game = @crossing.game()
pub live chart = @game.chart
pub live belief = Belief(@chart)

pub live flags_ahead =
  @flags.filter(flag => flag.stretch >= @chart.trail.size and @chart.can_reach(flag))

pub live forecasts =
  List.filled_by(team.largest_team, i => forecast.forecast(@chart, @belief, i + 1, @flags_ahead))

pub live plan = @forecasts[@horses - 1]

pub fn any_river() -> RiverNumber { 1 + Random.below(999_999) }

// Returns false if another tab got there first.
fn record(move: Move) -> Bool {
  seen = @crossing
  @saved.change(it => it.record(seen, move))
}

pub fn hitch(count: Team) { @horses = count }
pub fn pick_up(chosen: Tool) { @tool = chosen }

pub fn choose(spot: Spot) {
  match @tool {
    :drill => drill(spot)
    :flag => flag(spot)
  }
}

fn flag(spot: Spot) {
  if spot.stretch < @chart.trail.size or not @chart.can_reach(spot) {
    @news = words.refusal(:out_of_reach, @chart, spot)
    return
  }

  @flags = suggestion.toggle_flag(@flags_ahead, spot)
  @news = if @flags.has(spot) {
    "The route now goes by {spot.name()}."
  } else {
    "You pull up the flag at {spot.name()}."
  }
}

pub fn clear_flags() {
  @flags = []
  @news = "The route is the ferryman’s again."
}

fn drill(spot: Spot) {
  if @chart.drill_refusal(spot) is some(why) {
    @news = words.refusal(why, @chart, spot)
  } else if record(:drill(spot)) {
    @news = "The drill shows that {spot.name()} is {@chart.clue(spot).least} thick."
  }
}
