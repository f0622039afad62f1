// The picture trails a little behind the game, so that things turn and slide where they would jump.
import ../rules/river { card_count }
import ./layout { Point }
import ./scene { Scene }

pub data Motion {
  // Seconds since the cards were dealt.
  time: F64 = 0.0,
  // How far each card has turned over, from 0 to 1.
  flips: List<F64> = List.filled(card_count, 0.0),
  sledge: Point? = none,
  // Where the horses are in their gait. It's 0 while they stand.
  stride: F64 = 0.0,
  // Seconds since the crossing ended and the sledge came to rest.
  since_end: F64 = 0.0,
}

const flip_seconds = 0.35

// This is in the layout's units a second.
const trotting_speed = 175.0

// The picture once everything has settled, for someone who would rather nothing moved.
pub fn Motion.at_rest(scene: Scene) -> Motion {
  var motion = Motion {}
  motion.follow(scene, 10.0)
  motion
}

pub fn Motion.is_dealt(self) -> Bool { @time > 0.85 }

pub fn Motion.follow(edit self, scene: Scene, seconds: F64) {
  @time += seconds
  @pull_sledge(scene.sledge_place(), seconds)
  @since_end = if scene.chart.is_over() and @stride == 0.0 { @since_end + seconds } else { 0.0 }
  for i, spot in river.spots {
    // At the end, the cards turn over in a wave from the near bank.
    is_due = scene.chart.clue(spot).is_exact() or @since_end > 0.6 + F64(spot.stretch) * 0.12
    is_up = is_due and scene.face(spot) is not none
    @flips[i] = if is_up { min(@flips[i] + seconds / flip_seconds, 1.0) } else { 0.0 }
  }
}

// The horses hurry when they've far to go, so that the picture never falls much behind.
fn Motion.pull_sledge(edit self, target: Point, seconds: F64) {
  from = @sledge else target
  gap = (target.x - from.x).hypot(target.y - from.y)
  step = max(trotting_speed, gap * 3.0) * seconds
  @sledge = if gap <= step { target } else { from + (target - from) * (step / gap) }
  @stride = if gap <= step { 0.0 } else { @stride + seconds * 16.0 }
}
