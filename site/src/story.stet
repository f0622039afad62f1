// Tells the player what has happened.
import ./rules/chart { Chart, Visit }
import ./rules/team { Roll }
import ./words

pub fn opening(chart: Chart) -> Text {
  if chart.days_used > 0 {
    return "The bell is on its way, with {words.days(chart.days_left())} to go."
  }

  "Get the bell to the church in {words.days(chart.days_left())}. Pick a card on the golden route to drill it, then haul."
}

pub fn rolled(roll: Roll) -> Text {
  distance = if roll.distance() == 0 {
    "too few to move"
  } else {
    "enough for {words.stretches(roll.distance())}"
  }

  "You roll {roll.pips()}, {distance}."
}

// Sums up a day, given the chart as it stood after each thing that happened.
pub fn day(roll: Roll, moments: [Chart]) -> Text {
  evening = moments.last() else return rolled(roll)
  var creaks = List<Text>()
  for moment in moments {
    if moment.underfoot() is some(here) and here.sound == :creak {
      creaks.push_unique(here.spot.name())
    }
  }

  creaking = if creaks.is_empty() { "" } else { " The ice creaks at {creaks.join(", ")}." }
  "{rolled(roll)}{creaking} {outcome(evening)}"
}

fn outcome(chart: Chart) -> Text {
  if chart.fate == :delivered { return "The sledge runs up the far bank!" }
  here = chart.underfoot() else return "The sledge is still on the near bank."
  if chart.fate == :sunk { return "{here.spot.name()} gives way!" }
  "The sledge spends the night on {here.spot.name()}, whose strain is now {here.strain}."
}
