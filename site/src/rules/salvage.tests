test "a tally is salvaged just when it's whole, wherever a save is cut or spoiled" (
  results: List<Result>,
  moves: List<Move>,
  place: u16,
  noise: Text,
) {
  saved = json.encode(Logbook { crossing: Crossing { river: 7, bell: :great, moves }, results })
  tally_starts = saved.cut_text(`"results"`).0.size
  spoiled_at = Int(place) % tally_starts
  spoiled = Logbook.salvage(saved[..spoiled_at] + noise + saved[spoiled_at + 1..], 9, :church)
  expect spoiled.results == results and spoiled.loss == :crossing

  // Only the closing brace can be spared.
  kept = saved.size - 1 - Int(place) % saved.size
  cut = Logbook.salvage(saved[..kept], 9, :church)
  if kept == saved.size - 1 {
    expect cut.loss == :crossing and cut.results == results
  } else {
    expect cut.loss == :crossing_and_tally and cut.results.is_empty()
  }
}

test "a tally that's missing, or has a result that can't be read, isn't called safe" {
  unread = each(
    "",
    "null",
    `{}`,
    `{"results":null}`,
    `{"results":[{"river":0,"bell":"great","is_delivered":true}]}`,
  )
  expect Logbook.salvage(unread, 9, :church).loss == :crossing_and_tally
}

expect Logbook.salvage(`"results"results":[]}`, 9, :church).loss == :crossing
