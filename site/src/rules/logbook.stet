// What's kept in the browser: the latest crossing, the choices for its next haul, and a tally of
// the earlier ones.
import json { Json }
import ./crossing { Crossing, Move }
import ./deal { RiverNumber }
import ./game { Game }
import ./river { Spot }
import ./team { Bell, Team }

part salvage
part tally

// What the player has in mind for the next haul. Unlike a move, it can be taken back.
pub data Choices { horses: Team = 3, flags: List<Spot> = [] }

// Every tab shares this, and a tab may have missed what another saved. So it changes only by the
// methods here, each of which is told what the player was looking at.
pub type Logbook {
  pub readonly crossing: Crossing,
  pub readonly choices: Choices = Choices {},
  // The player is told of this until they dismiss it or make a move.
  pub readonly loss: Loss? = none,
  // This comes last, where salvage.stet looks for it.
  pub readonly results: List<Result> = [],
}

pub Logbook is Json

pub fn Logbook.new(river: RiverNumber, bell: Bell) -> Logbook {
  Logbook { crossing: Crossing { river, bell } }
}

// Gives up `seen` for a new crossing. It's refused if another tab has moved on since.
pub fn Logbook.start(edit self, seen: Crossing, river: RiverNumber, bell: Bell) -> Bool {
  // Nobody loses a crossing that they weren't looking at.
  claim if old @crossing != seen { identical(self, old self) }

  // Giving up counts once there's been a hole, planks or a haul, even if the planks were taken up.
  claim if result and not seen.moves.is_empty() {
    has_tallied(old @results, @results, seen)
  } else {
    @results == old @results
  }

  // Nobody leaves a river that they've tried without a trace, or has it counted twice.
  claim if result and not seen.moves.is_empty() {
    @results.count(it => it.river == seen.river)
      == max(1, old @results.count(it => it.river == seen.river))
  }

  claim result == (old @crossing == seen)
  claim @loss == old @loss
  claim if result {
    @crossing == Crossing { river, bell } and @choices == Choices {}
  }

  if @crossing != seen { return false }
  if not @crossing.moves.is_empty() { @note_result() }
  @crossing = Crossing { river, bell }
  @choices = Choices {}
  true
}

// It's refused if another tab has moved on since `seen`, or made choices of its own.
pub fn Logbook.set_choices(edit self, seen: Logbook, choices: Choices) -> Bool {
  claim result == (old self == seen)
  claim self == (if result { Logbook { ..seen, choices } } else { old self })

  if self != seen { return false }
  @choices = choices
  true
}

spec fn is_allowed(move: Move, game: Game) -> Bool {
  match move {
    :drill(spot) => game.chart.drill_refusal(spot) is none
    :haul(_, route) => game.chart.fate == :crossing and game.chart.can_follow(route)
    :plank(spot) => game.chart.plank_refusal(spot) is none
    :take_up(spot) => game.chart.take_up_refusal(spot) is none
  }
}

// Adds a move that was chosen while looking at `seen`. It's refused if the rules refuse it, or if
// another tab has moved on since.
pub fn Logbook.record(edit self, seen: Crossing, move: Move) -> Bool {
  claim if result {
    old @crossing == seen and @crossing.moves == seen.moves + [move]
  }

  claim if not result { identical(self, old self) }
  claim @crossing.river == old @crossing.river and @crossing.bell == old @crossing.bell
  claim @choices == old @choices
  claim if result { @loss is none }

  // Nobody is refused a move that the rules allow.
  claim if old @crossing == seen { result == is_allowed(move, seen.game()) }

  // The move that ends a crossing tallies it, and no other move does.
  claim if result and @crossing.game().chart.fate != :crossing {
    has_tallied(old @results, @results, @crossing)
  } else {
    @results == old @results
  }

  var game = seen.game()
  if @crossing != seen or not seen.play(edit game, move) { return false }
  @crossing.moves.push(move)
  @loss = none
  if @crossing.game().chart.is_over() { @note_result() }
  true
}
