// A crossing is a river's number, a bell and the moves so far. The game is always worked out again
// from those, so nothing that's saved can break its rules. Replaying one can tell what a move would
// do, so package.stet says which files may.
import ./deal { RiverNumber }
import ./game { Game }
import ./river { Spot }
import ./route { Route }
import ./team { Bell, Roll, Team }

pub type Move = drill(Spot) | haul(Team, Route) | plank(Spot) | take_up(Spot)

pub data Crossing { river: RiverNumber, bell: Bell, moves: List<Move> = [] }

pub fn Crossing.roll(self, game: Game, horses: Team) -> Roll {
  claim result.horses() == horses

  team.roll(@river, game.chart.days_used, horses)
}

// A move that the rules refuse can only have been saved by hand, and is passed over.
pub fn Crossing.game(self) -> Game {
  // Whatever moves are made or saved, the cards are the ones that the river's number deals.
  claim result.cards() == deal.deal(@river) and result.chart.bell == @bell

  var game = Game(deal.deal(@river), @bell)
  for move in @moves { _ = @play(edit game, move) }
  game
}

// Returns false if the rules refuse the move.
pub fn Crossing.play(self, edit game: Game, move: Move) -> Bool {
  match move {
    :drill(spot) => game.drill(spot) catch _ { return false }
    :haul(horses, route) => _ = game.haul(@roll(game, horses), route) catch _ { return false }
    :plank(spot) => game.plank(spot) catch _ { return false }
    :take_up(spot) => game.take_up(spot) catch _ { return false }
  }

  true
}
