// The game's sounds, each written as a few notes.
import ./rules/chart { Chart }

pub type Cue = drill | dice | hooves | creak | splash | bell | thaw

// A note glides from one pitch to another as it dies away. Times are in seconds.
pub data Note { start: F64, length: F64, from: F64, to: F64, volume: F64, is_harsh: Bool = false }

// What is heard as one moment of a haul gives way to the next.
pub fn cue_for(before: Chart, after: Chart) -> Cue? {
  match after.fate {
    :delivered => :bell
    :sunk => :splash
    :thawed => :thaw
    :crossing if after.underfoot()?.sound == :creak => :creak
    :crossing => if after.trail.size > before.trail.size { :hooves } else { none }
  }
}

pub fn notes(cue: Cue) -> List<Note> {
  match cue {
    :drill => rattle(7, 0.04, 190.0, 0.04, true) + [glide(0.32, 0.14, 500.0, 1100.0, 0.15)]
    :dice => rattle(7, 0.085, 900.0, 0.12, false)
    :hooves => rattle(4, 0.11, 260.0, 0.2, false)
    :creak => [
      Note { ..glide(0.0, 0.55, 62.0, 31.0, 0.2), is_harsh: true },
      glide(0.1, 0.4, 1700.0, 260.0, 0.06),
    ]
    :splash =>
      rattle(9, 0.025, 700.0, 0.14, true) + [glide(0.15, 1.1, 150.0, 38.0, 0.45)] + drips(0.7)
    :bell => strike(1.0) + strike(2.85) + strike(4.7)
    :thaw => drips(0.0)
  }
}

fn glide(start: F64, length: F64, from: F64, to: F64, volume: F64) -> Note {
  Note { start, length, from, to, volume }
}

fn rattle(count: Int, gap: F64, pitch: F64, volume: F64, is_harsh: Bool) -> List<Note> {
  List.filled_by(count, i => {
    from = pitch * (1.0 + 0.17 * F64(i * 5 % 4))
    Note { start: F64(i) * gap, length: 0.06, from, to: from * 0.6, volume, is_harsh }
  })
}

fn drips(start: F64) -> List<Note> {
  List.filled_by(6, i => glide(start + F64(i) * 0.22, 0.12, 380.0 + 70.0 * F64(i % 3), 950.0, 0.1))
}

// A church bell's overtones: the hum, the prime, a minor third, a fifth and the octaves above.
fn strike(start: F64) -> List<Note> {
  [0.5, 1.0, 1.2, 1.5, 2.0, 3.0, 4.0].map(ratio => {
    glide(start, 4.5 / ratio.sqrt(), 294.0 * ratio, 294.0 * ratio, 0.11 / ratio.sqrt())
  })
}
