// The picture trails a little behind the game, so that things turn and slide where they would jump.
import ../rules/river { card_count }
import ./scene { Scene }

pub data Motion {
  // Seconds since the cards were dealt.
  time: F64 = 0.0,
  // How far each card has turned over, from 0 to 1.
  flips: List<F64> = List.filled(card_count, 0.0),
}

const flip_seconds = 0.35

pub fn Motion.follow(edit self, scene: Scene, seconds: F64) {
  @time += seconds
  for i, spot in river.spots {
    is_up = scene.face(spot) is not none
    @flips[i] = if is_up { min(@flips[i] + seconds / flip_seconds, 1.0) } else { 0.0 }
  }
}
