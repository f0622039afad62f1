import ./rules/game { Game }
import ./rules/samples { river_of, straight }
import ./rules/team { Roll }

test "a haul sounds as its ice does" {
  var game = Game(river_of(20, [("A2", 13), ("A3", 13)]), :church)
  moments = game.haul(Roll { dice: [4, 4, 4] }, straight(0))
  cues = List.filled_by(4, i => cue_for(moments[i], moments[i + 1]))
  expect cues == [:hooves, :creak, :creak, :splash]
}

// The browser refuses to glide to or from zero.
test "every note has a pitch, a length and a modest volume" (cue: Cue) {
  expect not notes(cue).is_empty()
  for note in notes(cue) {
    expect note.from > 0.0 and note.to > 0.0 and note.length > 0.0 and 0.0 < note.volume < 0.5
  }
}
