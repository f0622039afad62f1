// The state of the page, and what the player can do to it.
import ./advice/belief { Belief }
import ./advice/forecast { Forecast }
import ./advice/suggestion
import ./dealer
import ./rules/chart { Chart, plank_price }
import ./rules/crossing { Move }
import ./rules/deal { RiverNumber }
import ./rules/ice { plank_relief }
import ./rules/logbook { Choices, Logbook }
import ./rules/review
import ./rules/river { Spot }
import ./rules/team { Bell, Roll, Team }
import ./speaker
import ./story
import ./tunes
import ./words

const tumble_time = 800ms
const moment_time = 450ms

// What picking a card does. Each is named as on its button.
pub type Tool = drill | steer | planks

pub var tool = Tool.drill

// The latest thing that happened, or why it couldn't.
pub var news: Text? = none

// A haul is settled and saved at once, and then shown a moment at a time. Meanwhile the page keeps
// the day, the forecasts and the logbook that it began with.
data Showing { chart: Chart, day: Int, forecasts: List<Forecast>, logbook: Logbook }

var showing: Showing? = none
pub var latest_roll: Roll? = none
pub var hauls_begun = 0

pub live logbook = @showing?.logbook else dealer.logbook
pub live crossing = @logbook.crossing
live choices = @logbook.choices
pub live horses = @choices.horses
pub live chart = @showing?.chart else dealer.chart

live has_begun = not @crossing.moves.is_empty() or not @choices.flags.is_empty()
pub live is_underway = @showing is not none or (@has_begun and not @chart.is_over())
pub live day = @showing?.day else @chart.days_used + (if @chart.is_over() { 0 } else { 1 })

// The cards are turned over only when the last haul has been shown to its end.
pub live revealed = if @showing is none { dealer.revealed } else { none }
pub live margins = @revealed.map(cards => review.margins(@chart, cards)) else []

pub live belief = Belief(@chart)

pub live flags_ahead = @choices.flags.filter(flag => @chart.can_steer_to(flag))

// The cards that a pick would plank right now, which is none unless that's the chosen tool.
pub live plank_sites = river.spots.filter(spot => {
  @tool == :planks and @showing is none and @chart.plank_refusal(spot) is none
})

pub live forecasts = @showing?.forecasts else List.filled_by(
  team.largest_team,
  i => forecast.forecast(@chart, @belief, i + 1, @flags_ahead),
)

pub live plan = @forecasts[@horses - 1]

// With no number, the dealer picks a river that this bell can be got over.
pub fn start(number: RiverNumber?, bell: Bell) {
  if not dealer.start(number, bell) { return catch_up() }
  forget_the_moment()
  @tool = :drill
}

pub fn hitch(count: Team) {
  if haul.running or @chart.is_over() { return }
  if not dealer.set_choices(Choices { ..@choices, horses: count }) { return catch_up() }
  @latest_roll = none
}

pub fn choose_tool(chosen: Tool) { @tool = chosen }

pub fn pick_card(spot: Spot) {
  if haul.running or @chart.is_over() { return }
  match @tool {
    :drill => work_on(spot, :drill)
    :steer => flag(spot)
    :planks => work_on(spot, if @chart.planks.has(spot) { :take_up } else { :plank })
  }
}

// The moves that are made by picking a card.
type Work = drill | plank | take_up

fn work_on(spot: Spot, work: Work) {
  (move, refusal) = match work {
    :drill => (Move.drill(spot), @chart.drill_refusal(spot))
    :plank => (Move.plank(spot), @chart.plank_refusal(spot))
    :take_up => (Move.take_up(spot), @chart.take_up_refusal(spot))
  }

  if refusal is some(why) {
    @news = words.refusal(why, @chart, spot)
    return
  }

  if not dealer.record(move) { return catch_up() }
  if work == :drill { speaker.sound(:drill) }
  @news = match work {
    :drill => "The drill shows that {spot.name()} is {@chart.clue(spot).least} thick."
    :plank => "You lay planks on {spot.name()}, which take {plank_relief} off its load."
    :take_up => "You take up the planks on {spot.name()}, and get {words.coins(plank_price)} back."
  }
}

fn flag(spot: Spot) {
  if not @chart.can_steer_to(spot) {
    @news = words.refusal(:out_of_reach, @chart, spot)
    return
  }

  flags = suggestion.toggle_flag(@flags_ahead, spot)
  if not dealer.set_choices(Choices { ..@choices, flags }) { return catch_up() }
  @news = if flags.has(spot) {
    "The route now goes by {spot.name()}."
  } else {
    "You pull up the flag at {spot.name()}."
  }
}

pub fn clear_flags() {
  if haul.running { return }
  if not dealer.set_choices(Choices { ..@choices, flags: [] }) { return catch_up() }
  @news = "The route is the ferryman’s again."
}

pub action haul() {
  skip if running

  if @chart.is_over() { return }
  morning = Showing { chart: @chart, day: @day, forecasts: @forecasts, logbook: @logbook }
  (roll, moments) = dealer.haul(@horses, @plan.route) else return catch_up()

  @showing = morning
  @latest_roll = roll
  @hauls_begun += 1
  @news = "The horses lean into their collars…"
  speaker.sound(:dice)
  await sleep(tumble_time)
  @news = story.rolled(roll)
  for moment in moments {
    if tunes.cue_for(@chart, moment) is some(cue) { speaker.sound(cue) }
    @showing = Showing { ..morning, chart: moment }
    await sleep(moment_time)
  }

  @showing = none
  @news = story.day(roll, moments)
}

// The dealer has refused something, because this tab had missed what another one saved.
fn catch_up() {
  forget_the_moment()
  @news = "That wasn’t done, because the game has moved on in another tab."
}

// What was being shown or said no longer applies, because the game has changed under it.
pub fn forget_the_moment() {
  haul.stop()
  @showing = none
  @latest_roll = none
  @news = none
}
