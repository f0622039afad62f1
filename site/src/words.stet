// How the page puts things into words.
import ./advice/belief { Belief }
import ./rules/chart { Chart, Refusal, plank_price, plank_reach }
import ./rules/ice { Clue }
import ./rules/river { Spot }
import ./rules/team { Team }

pub fn coins(count: Int) -> Text { count.with_noun("coin", "coins") }

pub fn days(count: Int) -> Text { count.with_noun("day", "days") }
pub fn stretches(count: Int) -> Text { count.with_noun("stretch", "stretches") }
pub fn horses(count: Int) -> Text { count.with_noun("horse", "horses") }

// Only what is certain, to within the error of adding up floats, is shown as 0% or 100%.
pub fn percent(chance: F64) -> Text {
  if chance < 1e-12 { return "0%" }
  if chance > 1.0 - 1e-12 { return "100%" }
  if chance < 0.01 { return "<1%" }
  if chance > 0.99 { ">99%" } else { "{(chance * 100.0).to_fixed(0)}%" }
}

// A clue, in few enough characters to go on a card.
pub fn clue_label(clue: Clue) -> Text {
  if clue.is_blank() { return "?" }
  if clue.is_exact() { return "{clue.least}" }
  if clue.most == river.thickest { "{clue.least}+" } else { "{clue.least}–{clue.most}" }
}

// The ferryman names a thickness only if he's likely to be within about three of it.
pub fn guess_at(belief: Belief, spot: Spot) -> Int? {
  if belief.guess(spot).deviation() > 3.0 { none } else { belief.likeliest(spot) }
}

pub table Footing | label: Str {
  firm            | "holds"
  passable        | "don’t stop"
  rotten          | "breaks"
}

// What a card is good for with this team. It's none unless the card is known and lies ahead.
pub fn footing(chart: Chart, spot: Spot, team: Team) -> Footing? {
  // Nobody is told that a card holds, or breaks, when it could do otherwise.
  claim if result is some(told) {
    burden = chart.burden(spot, team)
    every thickness: river.Thickness {
      if chart.clue(spot).allows(thickness) {
        (told == :rotten) == (burden.load > thickness - burden.strain)
          and (told == :firm) == (burden.load <= thickness - burden.strain - ice.strain_per_stop)
      }
    }
  }

  claim (result is none)
    == (chart.is_over() or not chart.can_reach(spot) or not chart.clue(spot).is_exact())

  clue = chart.clue(spot)
  if chart.is_over() or not chart.can_reach(spot) or not clue.is_exact() { return none }
  burden = chart.burden(spot, team)
  if clue.verdict(burden) == :breaks { return :rotten }
  if clue.verdict(burden.stopped()) == :breaks { :passable } else { :firm }
}

pub type Closeness = easy | close | broken

pub fn closeness(left: Int) -> Closeness {
  if left < 0 { :broken } else if left <= ice.creak_margin { :close } else { :easy }
}

pub fn spare(left: Int) -> Text {
  if left < 0 { "{-left} too heavy" } else { "{left} to spare" }
}

pub fn refusal(why: Refusal, chart: Chart, spot: Spot) -> Text {
  match why {
    :out_of_reach if chart.underfoot()?.spot == spot => "The sledge is already on {spot.name()}."
    :out_of_reach =>
      "The sledge can’t get to {spot.name()}. It only goes forward, shifting a lane at a time."
    :already_known => "You already know that {spot.name()} is {chart.clue(spot).least} thick."
    :too_poor_for_a_hole =>
      "A hole at {spot.name()} costs {coins(chart.drill_price(spot))}, and you have {chart.coins}."
    :too_far =>
      "{spot.name()} is too far ahead. Planks can be laid within {stretches(plank_reach)}."
    :too_poor_for_planks => "Planks cost {coins(plank_price)}, and you have {chart.coins}."
    :holding_the_sledge => "Without its planks, {spot.name()} would break under the sledge and the {horses(chart.horses)} that brought it."

    // No pick gets these answers. `play.pick_card` does nothing once the crossing is over, and
    // chooses between laying planks and taking them up by whether the card has any.
    :over => "The crossing is over."
    :already_planked => "{spot.name()} has planks already."
    :not_planked => "{spot.name()} has no planks."
  }
}
