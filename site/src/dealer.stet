// Keeps the saved crossing. A river's number is no secret, and gives its cards and dice to any code
// that can deal it or try out a move. package.stet lets no other file of the page do either, so the
// rest learn only what a recorded move has shown.
import json
import storage
import ./play
import ./rules/chart { Chart }
import ./rules/crossing { Move }
import ./rules/deal { RiverNumber }
import ./rules/logbook { Choices, Logbook }
import ./rules/route { Route }
import ./rules/team { Bell, Roll, Team }
import ./rules/winning { can_be_won, is_winnable }

// Rivers are drawn through a port, so that a test can choose which come up.
pub port Lottery {
  draw() -> RiverNumber
}

pub data Chance {}

pub Chance is Lottery {
  fn draw(self) -> RiverNumber { 1 + Random.below(999_999) }
}

const first_bell = Bell.church

const save_key = "logbook"

// The latest text that was found saved and couldn't be read. At its next save, the slot keeps that
// under "logbook.unread".
var unread = unreadable_text()
var first_logbook = fresh_logbook(@unread)

live saved = storage.slot(save_key, @first_logbook, on.outside_change: play.forget_the_moment())

pub live logbook = @saved.value
live crossing = @logbook.crossing
live game = @crossing.game()
pub live chart = @game.chart
pub live revealed = @game.revealed()

fn unreadable_text() -> Text? {
  text = try Storage.get(:local, save_key)
  if json.try_decode<Logbook>(text) is none { text } else { none }
}

fn fresh_logbook(remains: Text?) -> Logbook {
  number = any_river(first_bell)
  text = remains else return Logbook(number, first_bell)
  Logbook.salvage(text, number, first_bell)
}

// If another tab has saved what this one can't read, the slot would write over it, tally and all.
fn change<R: Owned>(make_change: pure fn(edit Logbook) -> R) -> R {
  found = unreadable_text()
  if found is not none and found != @unread {
    @unread = found
    @saved.set(fresh_logbook(found))
  }

  @saved.change(make_change)
}

fn any_river(bell: Bell) -> RiverNumber {
  claim can_be_won(result, bell)

  loop {
    number = Lottery.draw()
    if is_winnable(number, bell) { return number }
  }
}

// Picks a river if none is asked for. This and the changes below are refused if another tab got
// there first.
pub fn start(asked: RiverNumber?, bell: Bell) -> Bool {
  number = asked else any_river(bell)
  seen = @crossing
  change(it => it.start(seen, number, bell))
}

pub fn set_choices(choices: Choices) -> Bool {
  seen = @logbook
  change(it => it.set_choices(seen, choices))
}

pub fn dismiss_loss() { change(it => it.dismiss_loss()) }

pub fn record(move: Move) -> Bool {
  seen = @crossing
  change(it => it.record(seen, move))
}

// Gives the dice and the day's moments, but only once the haul can't be taken back.
pub fn haul(horses: Team, route: Route) -> (Roll, List<Chart>)? {
  roll = @crossing.roll(@game, horses)
  var rehearsal = copy @game
  moments = rehearsal.haul(roll, route)
  if record(:haul(horses, route)) { (roll, moments) } else { none }
}
