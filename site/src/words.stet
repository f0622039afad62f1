// How the page puts things into words.
import ./advice/belief { Belief }
import ./advice/normal { Normal }
import ./rules/chart { Chart, Refusal }
import ./rules/ice { Clue }
import ./rules/river { Spot }
import ./rules/team { Team }

pub fn coins(count: Int) -> Text { count.with_noun("coin", "coins") }

// A clue, in few enough characters to go on a card.
pub fn clue_label(clue: Clue) -> Text {
  if clue.is_blank() { return "?" }
  if clue.is_exact() { return "{clue.least}" }
  if clue.most == river.thickest { "{clue.least}+" } else { "{clue.least}–{clue.most}" }
}

// The ferryman names a thickness only if he's likely to be within about three of it.
pub fn guess_at(guess: Normal) -> Int? {
  if guess.deviation() > 3.0 { return none }
  guess.mean.round().to_int_clamped(river.thinnest, river.thickest)
}

pub table Footing | label: Str {
  firm            | "holds"
  passable        | "don’t stop"
  rotten          | "breaks"
}

// What a card is good for with this team. It's none unless the card is known and lies ahead.
pub fn footing(chart: Chart, spot: Spot, horses: Team) -> Footing? {
  clue = chart.clue(spot)
  if chart.is_over() or not chart.can_reach(spot) or not clue.is_exact() { return none }
  burden = chart.burden(spot, horses)
  if clue.verdict(burden) == :breaks { return :rotten }
  if clue.verdict(burden.stopped()) == :breaks { :passable } else { :firm }
}

// All that a card shows, for someone who can't see the picture.
pub fn card(chart: Chart, belief: Belief, spot: Spot, horses: Team) -> Text {
  clue = chart.clue(spot)
  if footing(chart, spot, horses) is some(known) { return "{clue.least} thick, {known.label}" }
  if not clue.is_blank() { return "{clue_label(clue)} thick" }
  if guess_at(belief.guess(spot)) is some(guess) { "perhaps {guess} thick" } else { "face down" }
}

pub fn refusal(why: Refusal, chart: Chart, spot: Spot) -> Text {
  match why {
    :over => "The crossing is over."
    :out_of_reach =>
      "The sledge can’t get to {spot.name()}. It only goes forward, shifting a lane at a time."
    :already_known => "You already know that {spot.name()} is {chart.clue(spot).least} thick."
    :too_poor =>
      "A hole at {spot.name()} costs {coins(chart.drill_price(spot))}, and you have {chart.coins}."
  }
}
