// Checks that a river can be won, by looking for a way over with the cards face up and every day's
// dice known.
import ./chart { days_to_thaw }
import ./crossing { Crossing, Move }
import ./deal { RiverNumber }
import ./ice { Burden, strain_per_stop }
import ./river { Lane, River, Spot, lane_count, stretch_count }
import ./route { Route }
import ./team { Bell, Roll, Team, largest_team }

// Whether the bell can be delivered without planks.
pub spec fn can_be_won(river: RiverNumber, bell: Bell) -> Bool {
  any moves: List<Move> {
    moves.all(move => move is not :plank(_))
      and Crossing { river, bell, moves }.game().chart.fate == :delivered
  }
}

// The search only proposes a plan, and the game itself says whether that delivers the bell.
pub fn is_winnable(river: RiverNumber, bell: Bell) -> Bool {
  claim if result { can_be_won(river, bell) }

  days = List.filled_by(days_to_thaw, day => {
    List.filled_by(largest_team, i => team.roll(river, day, i + 1))
  })

  plan = find_plan(deal.deal(river), bell, days) else return false
  moves = plan.teams.map(horses => Move.haul(horses, plan.route))
  Crossing { river, bell, moves }.game().chart.fate == :delivered
}

// A team for each day, all of which follow the one route.
data Plan { teams: List<Team>, route: Route }

// The lanes that the sledge has taken so far.
type Trail = List<Lane>

// The teams settle how far the sledge has come and its card's strain, but not its lane. So `trails`
// has one way to each card of that stretch that it could be on.
data Progress { teams: List<Team> = [], strain: Int = 0, trails: List<Trail> = [[]] }

// `days` has what each team would roll on each day.
fn find_plan(cards: River, bell: Bell, days: [List<Roll>]) -> Plan? {
  go_on(cards, bell, days, Progress {})
}

fn go_on(cards: River, bell: Bell, days: [List<Roll>], morning: Progress) -> Plan? {
  for roll in reverse (try days.first()) {
    teams = morning.teams + [roll.horses()]
    load = team.load(bell, roll.horses())
    var strain = morning.strain
    var trails = unbroken(cards, morning.trails, Burden { load, strain })
    for _ in 0..roll.distance() {
      if trails.first() is some(lanes) and lanes.size == stretch_count {
        return Plan { teams, route: Route { lanes } }
      }

      strain = 0
      trails = unbroken(cards, extended(trails), Burden { load })
    }

    strain += strain_per_stop
    trails = unbroken(cards, trails, Burden { load, strain })
    if trails.is_empty() { continue }
    if go_on(cards, bell, days[1..], Progress { teams, strain, trails }) is some(plan) {
      return plan
    }
  }

  none
}

// The trails whose last card bears this burden. The bank bears anything.
fn unbroken(cards: River, trails: [Trail], burden: Burden) -> List<Trail> {
  trails.filter(trail => {
    lane = trail.last() else return true
    ice.sound_under(cards.thickness(Spot { stretch: trail.size - 1, lane }), burden) != :crack
  })
}

// A trail to each card of the next stretch that one of these leads to.
fn extended(trails: [Trail]) -> List<Trail> {
  var longer = List<Trail>()
  for lane in 0..lane_count {
    near = trails.first_where(it => ((it.last() else lane) - lane).abs() <= 1) else continue
    longer.push(near + [Lane(lane)])
  }

  longer
}
