import ./rules/team { Die, Roll, Team }

// Where the pips go, on a grid of three by three that's numbered in reading order.
table pips_of(die: Die) -> List<Int> {
  1 => [4]
  2 => [2, 6]
  3 => [2, 4, 6]
  4 => [0, 2, 6, 8]
  5 => [0, 2, 4, 6, 8]
  6 => [0, 2, 3, 5, 6, 8]
}

pub view Rolled(roll: Roll) {
  <div class="dice rolled">
    for i, die in roll.dice key i {
      <svg viewBox="0 0 40 40" role="img" aria-label="{die}" style.animation-delay="{i * -40}ms">
        <rect width="40" height="40" rx="8"/>
        for pip in pips_of(die) {
          <circle cx={10 + pip % 3 * 10} cy={10 + pip / 3 * 10} r="3.8"/>
        }
      </svg>
    }
  </div>
}

// A blank die for each horse.
pub view Waiting(horses: Team) {
  <div class="dice waiting" aria-hidden="true">
    for _ in 0..horses { <span>"?"</span> }
  </div>
}
