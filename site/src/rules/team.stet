// What the sledge weighs, and how far its horses pull it.
import random

pub table Bell | title: Str    | weight: Int {
  chapel       | "Chapel bell" | 4
  church       | "Church bell" | 6
  great        | "Great bell"  | 7
}

pub const largest_team = 5
pub const horse_weight = 2

// The sledge moves one stretch for each this many pips. Pips that are left over are lost.
pub const pips_per_stretch = 4

// A number of horses.
pub type Team = Int where 1 <= it <= largest_team
pub type Die = Int where 1 <= it <= 6

// Each horse rolls one die.
pub data Roll { dice: List<Die> } where 1 <= dice.size <= largest_team

pub fn load(bell: Bell, horses: Team) -> Int {
  claim result == bell.weight + 2 * horses

  bell.weight + horses * horse_weight
}

pub proof fn every_horse_adds_weight(bell: Bell, fewer: Team, more: Team) {
  claim if fewer < more { load(bell, fewer) < load(bell, more) }
}

// A day's dice follow from the river's number, so reloading the page can't roll them again.
pub fn roll(seed: Int, day: Int, horses: Team) -> Roll {
  claim result.horses() == horses

  var rng = random.stream(seed, day)
  Roll { dice: List.filled_by(horses, _ => 1 + rng.below(6)) }
}

pub fn Roll.horses(self) -> Team { @dice.size }
pub fn Roll.pips(self) -> Int { @dice.sum(die => Int(die)) }

pub fn Roll.distance(self) -> Int {
  claim 0 <= @dice.sum(die => Int(die)) - 4 * result < 4

  @pips() / pips_per_stretch
}
