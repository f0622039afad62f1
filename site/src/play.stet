// The state of the page, and what the player can do to it.
import storage
import ./advice/belief { Belief }
import ./rules/deal { RiverNumber }
import ./rules/logbook { Crossing, Logbook, Move }
import ./rules/river { Spot }
import ./rules/team { Team }
import ./words

var first_river = any_river()

live saved =
  storage.slot("logbook", Logbook { crossing: Crossing { river: @first_river, bell: :church } })

pub var horses: Team = 3

// The latest thing that happened, or why it couldn't.
pub var news: Text? = none

pub live crossing = @saved.value.crossing
live game = @crossing.game()
pub live chart = @game.chart
pub live belief = Belief(@chart)

pub fn any_river() -> RiverNumber { 1 + Random.below(999_999) }

// Returns false if another tab got there first.
fn record(move: Move) -> Bool {
  seen = @crossing
  @saved.change(it => it.record(seen, move))
}

pub fn drill(spot: Spot) {
  if @chart.drill_refusal(spot) is some(why) {
    @news = words.refusal(why, @chart, spot)
  } else if record(:drill(spot)) {
    @news = "The drill shows that {spot.name()} is {@chart.clue(spot).least} thick."
  }
}
