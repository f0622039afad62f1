// A game joins the hidden river to the village's chart of it. Only this file can see both.
import ./chart { Chart, Refusal }
import ./ice { Clue }
import ./river { River, Spot, card_count }
import ./team { Bell }

pub type Game { river: River, pub readonly chart: Chart }
  // No clue is ever false.
  claim every i in 0..card_count { @chart.clues[i].allows(@river.cards[i]) }
  claim @chart.coins >= 0

pub fn Game.new(take river: River, bell: Bell) -> Game {
  claim result.river == river
  claim result.chart == Chart { bell }

  Game { river, chart: Chart { bell } }
}

// The cards are turned over only once the crossing has ended.
pub fn Game.revealed(self) -> River? {
  claim result == (if @chart.fate == :crossing { none } else { some(@river) })

  if @chart.is_over() { @river } else { none }
}

pub fn Game.drill(edit self, spot: Spot) {
  claim @river == old @river
  claim fails == (old @chart.drill_refusal(spot) is not none)
  claim if fails { identical(self, old self) }

  // The hole shows that card's thickness, and nothing about any other.
  claim if succeeds { @chart.clue(spot) == Clue.exactly(@river.thickness(spot)) }
  claim every other: Spot {
    other == spot or @chart.clue(other) == old @chart.clue(other)
  }

  claim if succeeds {
    @chart.coins == old @chart.coins - old @chart.drill_price(spot)
  }

  // Nobody pays for a thickness that they knew already.
  claim if @chart.coins < old @chart.coins { @chart.clue(spot) != old @chart.clue(spot) }

  // Drilling takes no time, and neither moves the sledge nor strains the ice.
  claim @chart
    == Chart { ..old @chart, coins: @chart.coins, clues: @chart.clues, holes: @chart.holes }

  if @chart.drill_refusal(spot) is some(refusal) { fail refusal }
  @chart.coins -= @chart.drill_price(spot)
  @chart.clues[spot.index()] = Clue.exactly(@river.thickness(spot))
  @chart.holes.push(spot)
}
