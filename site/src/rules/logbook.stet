// What's kept in the browser: the moves of the latest crossing, the choices for its next haul, and
// a tally of the earlier ones. The game is always worked out again from its moves, so nothing
// that's saved can break its rules.
import json { Json }
import ./deal { RiverNumber }
import ./game { Game }
import ./river { Spot }
import ./route { Route }
import ./team { Bell, Roll, Team }

pub type Move = drill(Spot) | haul(Team, Route)

pub data Crossing { river: RiverNumber, bell: Bell, moves: List<Move> = [] }

// What the player has in mind for the next haul. Unlike a move, it can be taken back.
pub data Choices { horses: Team = 3, flags: List<Spot> = [] }

// How a crossing ended.
pub data Result { river: RiverNumber, bell: Bell, is_delivered: Bool }

// Every tab shares this, and a tab may have missed what another saved. So it changes only by the
// methods here, each of which is told what the player was looking at.
pub type Logbook {
  pub readonly crossing: Crossing,
  pub readonly choices: Choices = Choices {},
  pub readonly results: List<Result> = [],
}

pub Logbook is Json

pub fn Logbook.new(river: RiverNumber, bell: Bell) -> Logbook {
  Logbook { crossing: Crossing { river, bell } }
}

pub fn Crossing.roll(self, game: Game, horses: Team) -> Roll {
  claim result.horses() == horses

  team.roll(@river, game.chart.days_used, horses)
}

// A move that the rules refuse can only have been saved by hand, and is passed over.
pub fn Crossing.game(self) -> Game {
  // Whatever moves are made or saved, the cards are the ones that the river's number deals.
  claim result.cards() == deal.deal(@river) and result.chart.bell == @bell

  var game = Game(deal.deal(@river), @bell)
  for move in @moves { _ = @play(edit game, move) }
  game
}

// Returns false if the rules refuse the move.
fn Crossing.play(self, edit game: Game, move: Move) -> Bool {
  match move {
    :drill(spot) => game.drill(spot) catch _ { return false }
    :haul(horses, route) => _ = game.haul(@roll(game, horses), route) catch _ { return false }
  }

  true
}

// Gives up `seen` for a new crossing. It's refused if another tab has moved on since.
pub fn Logbook.start(edit self, seen: Crossing, river: RiverNumber, bell: Bell) -> Bool {
  // Nobody loses a crossing that they weren't looking at, or any of their tally.
  claim if old @crossing != seen { identical(self, old self) }
  claim @results == old @results

  claim result == (old @crossing == seen)
  claim if result {
    @crossing == Crossing { river, bell } and @choices == Choices {}
  }

  if @crossing != seen { return false }
  @crossing = Crossing { river, bell }
  @choices = Choices {}
  true
}

// It's refused if another tab has moved on since `seen`, or made choices of its own.
pub fn Logbook.choose(edit self, seen: Logbook, choices: Choices) -> Bool {
  claim result == (old self == seen)
  claim self == (if result { Logbook { ..seen, choices } } else { old self })

  if self != seen { return false }
  @choices = choices
  true
}

spec fn is_allowed(move: Move, game: Game) -> Bool {
  match move {
    :drill(spot) => game.chart.drill_refusal(spot) is none
    :haul(_, route) => game.chart.fate == :crossing and game.chart.can_follow(route)
  }
}

// Adds a move that was chosen while looking at `seen`. It's refused if the rules refuse it, or if
// another tab has moved on since.
pub fn Logbook.record(edit self, seen: Crossing, move: Move) -> Bool {
  claim if result {
    old @crossing == seen and @crossing.moves == seen.moves + [move]
  }

  claim if not result { identical(self, old self) }
  claim @crossing.river == old @crossing.river and @crossing.bell == old @crossing.bell
  claim @choices == old @choices

  // Nobody is refused a move that the rules allow.
  claim if old @crossing == seen { result == is_allowed(move, seen.game()) }

  // No earlier result ever drops out of the tally.
  claim @results.size >= old @results.size and @results[..old @results.size] == old @results

  var game = seen.game()
  if @crossing != seen or not seen.play(edit game, move) { return false }
  @crossing.moves.push(move)
  if game.chart.is_over() { @note_result(game.chart.fate == :delivered) }
  true
}

// Only the first try at a river counts, since its cards have been seen after that.
fn Logbook.note_result(edit self, is_delivered: Bool) {
  if @results.any(earlier => earlier.river == @crossing.river) { return }
  @results.push(Result { river: @crossing.river, bell: @crossing.bell, is_delivered })
}

// How many of this bell's crossings succeeded, and how many were played to the end.
pub fn Logbook.tally(self, bell: Bell) -> (Int, Int) {
  claim result.0 == @results.count(it => it.bell == bell and it.is_delivered)
  claim result.1 == @results.count(it => it.bell == bell)

  tries = @results.filter(it => it.bell == bell)
  (tries.count(it => it.is_delivered), tries.size)
}
