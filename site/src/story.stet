// Tells the player what has happened.
import ./rules/chart { Chart, Fate }
import ./rules/review { Margin }
import ./rules/team { Roll }
import ./words

pub fn opening(chart: Chart) -> Text {
  if chart.is_over() { return "Every card is face up now." }
  if chart.days_used > 0 {
    return "The bell is on its way, with {words.days(chart.days_left())} to go."
  }

  "Get the bell to the church in {words.days(chart.days_left())}. Pick a card on the golden route to drill it, then haul."
}

pub fn rolled(roll: Roll) -> Text {
  distance = if roll.distance() == 0 {
    "too few to move"
  } else {
    "enough for {words.stretches(roll.distance())}"
  }

  "You roll {roll.pips()}, {distance}."
}

// Sums up a day, given the chart as it stood after each thing that happened.
pub fn day(roll: Roll, moments: [Chart]) -> Text {
  evening = moments.last() else return rolled(roll)
  var creaks = List<Text>()
  for moment in moments {
    if moment.underfoot() is some(here) and here.sound == :creak {
      creaks.push_unique(here.spot.name())
    }
  }

  creaking = if creaks.is_empty() { "" } else { " The ice creaks at {creaks.join(", ")}." }
  "{rolled(roll)}{creaking} {outcome(evening)}"
}

fn outcome(chart: Chart) -> Text {
  if chart.fate == :delivered { return "The sledge runs up the far bank!" }
  here = chart.underfoot() else return "The sledge is still on the near bank."
  if chart.fate == :sunk { return "{here.spot.name()} gives way!" }
  "The sledge spends the night on {here.spot.name()}, whose strain is now {here.strain}."
}

pub table headline(fate: Fate) -> Str {
  :delivered => "The bell rings out!"
  :sunk      => "The river takes the bell"
  :thawed    => "The thaw has come"
  :crossing  => "The bell is on its way"
}

pub fn epilogue(chart: Chart, margins: [Margin]) -> Text {
  closest =
    review.closest(margins) else return "The sledge never left the bank. Perhaps next winter."
  (name, worst) = (closest.spot.name(), closest.worst)
  closest_call = "The closest call was {name}, with {words.spare(closest.spare)}."
  match chart.fate {
    :delivered => "You’re across on day {chart.days_used}, with {words.coins(chart.coins)} left for the feast. {closest_call}"
    :sunk => {
      strained = if worst.strain == 0 { "" } else { ", less {worst.strain} of strain" }
      "{name} was {closest.thickness} thick{strained}, and the load was {worst.load}. The horses were cut loose in time."
    }
    else => "The ice goes out with the sledge {words.stretches(chart.steps_left())} short of the bank. {closest_call}"
  }
}
