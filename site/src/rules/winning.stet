// Looks for a way to deliver the bell, with the cards face up and every day's dice known.
import ./ice { Burden, strain_per_stop }
import ./river { Lane, River, Spot, lane_count, stretch_count }
import ./route { Route }
import ./team { Bell, Roll, Team }

// A team for each day, all of which follow the one route.
pub data Plan { teams: List<Team>, route: Route }

// The lanes that the sledge has taken so far.
type Trail = List<Lane>

// The teams settle how far the sledge has come and its card's strain, but not its lane. So `trails`
// has one way to each card of that stretch that it could be on.
data Progress { teams: List<Team> = [], strain: Int = 0, trails: List<Trail> = [[]] }

// `days` has what each team would roll on each day.
pub fn find_plan(cards: River, bell: Bell, days: [List<Roll>]) -> Plan? {
  go_on(cards, bell, days, Progress {})
}

fn go_on(cards: River, bell: Bell, days: [List<Roll>], morning: Progress) -> Plan? {
  for roll in reverse (try days.first()) {
    teams = morning.teams + [roll.horses()]
    load = team.load(bell, roll.horses())
    var strain = morning.strain
    var trails = unbroken(cards, morning.trails, Burden { load, strain })
    for _ in 0..roll.distance() {
      if trails.first() is some(lanes) and lanes.size == stretch_count {
        return Plan { teams, route: Route { lanes } }
      }

      strain = 0
      trails = unbroken(cards, extended(trails), Burden { load })
    }

    strain += strain_per_stop
    trails = unbroken(cards, trails, Burden { load, strain })
    if trails.is_empty() { continue }
    if go_on(cards, bell, days[1..], Progress { teams, strain, trails }) is some(plan) {
      return plan
    }
  }

  none
}

// The trails whose last card bears this burden. The bank bears anything.
fn unbroken(cards: River, trails: [Trail], burden: Burden) -> List<Trail> {
  trails.filter(trail => {
    lane = trail.last() else return true
    ice.sound_under(cards.thickness(Spot { stretch: trail.size - 1, lane }), burden) != :crack
  })
}

// A trail to each card of the next stretch that one of these leads to.
fn extended(trails: [Trail]) -> List<Trail> {
  var longer = List<Trail>()
  for lane in 0..lane_count {
    near = trails.first_where(it => ((it.last() else lane) - lane).abs() <= 1) else continue
    longer.push(near + [Lane(lane)])
  }

  longer
}
