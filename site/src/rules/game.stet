// A game joins the hidden river to the village's chart of it. Only this file can see both.
import ./chart { Chart, Refusal, Visit, days_to_thaw, plank_price }
import ./ice { Burden, Clue, strain_per_stop }
import ./river { River, Spot, Thickness, card_count, stretch_count, thickest, thinnest }
import ./route { Route }
import ./team { Bell, Roll, Team }

part midway
part secrecy

pub type Game { river: River, pub readonly chart: Chart }
  // No clue is ever false.
  claim every i in 0..card_count { @chart.clues[i].allows(@river.cards[i]) }
  claim every clue in @chart.clues { thinnest <= clue.least and clue.most <= thickest }
  claim @chart.coins >= 0
  // At every moment, the ice is broken exactly if the load exceeds thickness minus strain.
  claim (@chart.fate == :sunk) == is_overloaded(@river, @chart)
  claim @chart.has_unbroken_trail()
  // In the record that the ending shows, no card bore more than its thickness and still held.
  claim every stretch, visit in @chart.trail {
    has_broken = @chart.fate == :sunk and stretch == @chart.trail.size - 1
    has_broken == (visit.worst.total() > @river.thickness(visit.spot))
  }
  // The ending never says that the card under the sledge had more to spare than it has now.
  claim if @chart.underfoot() is some(here) {
    here.worst.load + here.worst.strain >= @chart.load_on(here.spot, @chart.horses) + here.strain
  }
  // The village can tell whether that card would hold without planks. They take off 3, so it needs
  // them just if it has 2 or less to spare on them, and then it has creaked.
  claim if @chart.fate == :crossing and @chart.underfoot() is some(here) {
    bare = team.load(@chart.bell, @chart.horses) + here.strain
    @chart.clue(here.spot).least >= bare or @chart.clue(here.spot).most < bare
  }

spec fn is_overloaded(river: River, chart: Chart) -> Bool {
  here = chart.underfoot() else return false
  chart.load_on(here.spot, chart.horses) > river.thickness(here.spot) - here.strain
}

pub fn Game.new(take river: River, bell: Bell) -> Game {
  claim result.river == river
  claim result.chart == Chart { bell }

  Game { river, chart: Chart { bell } }
}

// For claims only. Code that runs can't call this.
pub spec fn Game.cards(self) -> River { @river }

// The cards are turned over only once the crossing has ended.
pub fn Game.revealed(self) -> River? {
  claim result == (if @chart.fate == :crossing { none } else { some(@river) })

  if @chart.is_over() { @river } else { none }
}

pub fn Game.drill(edit self, spot: Spot) {
  claim @river == old @river
  claim fails == (old @chart.drill_refusal(spot) is not none)
  claim if fails { identical(self, old self) }

  // The hole shows that card's thickness, and nothing about any other.
  claim if succeeds { @chart.clue(spot) == Clue.exactly(@river.thickness(spot)) }
  claim every other: Spot {
    other == spot or @chart.clue(other) == old @chart.clue(other)
  }

  claim if succeeds {
    @chart.coins == old @chart.coins - old @chart.drill_price(spot)
  }

  claim if succeeds { @chart.holes == old @chart.holes + [spot] }

  // Nobody pays for a thickness that they knew already.
  claim if @chart.coins < old @chart.coins { @chart.clue(spot) != old @chart.clue(spot) }

  // Drilling takes no time, and neither moves the sledge nor strains the ice.
  claim @chart
    == Chart { ..old @chart, coins: @chart.coins, clues: @chart.clues, holes: @chart.holes }

  if @chart.drill_refusal(spot) is some(refusal) { fail refusal }
  @chart.coins -= @chart.drill_price(spot)
  @chart.clues[spot.index()] = Clue.exactly(@river.thickness(spot))
  @chart.holes.push(spot)
}

pub fn Game.plank(edit self, spot: Spot) {
  claim @river == old @river
  claim fails == (old @chart.plank_refusal(spot) is not none)
  claim if fails { identical(self, old self) }

  // That's all that changes, so planks take no time, strain nothing and give no clue.
  claim if succeeds {
    @chart
      == Chart { ..old @chart, coins: old @chart.coins - 2, planks: old @chart.planks + [spot] }
  }

  // For every team, they take 3 off the load on their own card, and nothing off any other.
  claim if succeeds {
    every other: Spot {
      every horses: Team {
        relief = if other == spot { 3 } else { 0 }
        @chart.burden(other, horses).load == (old @chart).burden(other, horses).load - relief
      }
    }
  }

  // Nobody pays twice for one card, or for a card that the sledge has left behind.
  claim if @chart.coins < old @chart.coins {
    not (old @chart).planks.has(spot) and @chart.can_reach(spot)
  }

  if @chart.plank_refusal(spot) is some(refusal) { fail refusal }
  @chart.coins -= plank_price
  @chart.planks.push(spot)
}

pub fn Game.take_up(edit self, spot: Spot) {
  claim @river == old @river
  claim fails == (old @chart.take_up_refusal(spot) is not none)
  claim if fails { identical(self, old self) }

  // That's all that changes, so it takes no time, sinks nothing and gives no clue.
  claim if succeeds {
    @chart == Chart {
      ..old @chart,
      coins: old @chart.coins + 2,
      planks: @chart.planks,
      trail: @chart.trail,
    }
  }

  claim if succeeds {
    @chart.planks == (old @chart.planks).filter(other => other != spot)
  }

  // For every team, the card bears the full load again, and no other card's load changes.
  claim if succeeds {
    every other: Spot {
      every horses: Team {
        added = if other == spot { 3 } else { 0 }
        @chart.burden(other, horses).load == (old @chart).burden(other, horses).load + added
      }
    }
  }

  // The sledge's record is as it was, unless the full load is the worst that its card has borne.
  claim @chart.trail.size == old @chart.trail.size
  claim if succeeds {
    every stretch, before in old @chart.trail {
      bare = Burden { load: team.load(@chart.bell, @chart.horses), strain: before.strain }
      is_new_worst = before.spot == spot and bare.total() > before.worst.total()
      @chart.trail[stretch] == (if is_new_worst { Visit { ..before, worst: bare } } else { before })
    }
  }

  // Nobody is refused planks that they can get to, unless the ice really would break without them.
  claim if fails
      and @chart.fate == :crossing
      and @chart.can_reach(spot)
      and @chart.planks.has(spot) {
    @chart.underfoot() is some(here)
      and here.spot == spot
      and team.load(@chart.bell, @chart.horses) > @river.thickness(spot) - here.strain
  }

  // Nobody is paid for planks that weren't there, that stay down, or that were left behind.
  claim if @chart.coins != old @chart.coins {
    (old @chart).planks.has(spot) and not @chart.planks.has(spot) and @chart.can_reach(spot)
  }

  if @chart.take_up_refusal(spot) is some(refusal) { fail refusal }
  @chart.coins += plank_price
  @chart.planks.retain(other => other != spot)

  burden = @chart.burden(spot, @chart.horses)
  if edit @chart.trail.last() is some(here) and here.spot == spot { here.note_burden(burden) }
}

spec fn gives_way(river: River, chart: Chart, horses: Team, spot: Spot, strain: Int) -> Bool {
  chart.load_on(spot, horses) > river.thickness(spot) - strain
}

// Whether a day's haul asks too much of any card: the one where the team is hitched, one that it
// passes over, or the one that it strains by stopping.
spec fn is_too_much(river: River, chart: Chart, roll: Roll, route: Route) -> Bool {
  horses = roll.horses()
  from = chart.trail.size
  to = from + roll.distance()
  strain_so_far = if from == 0 { 0 } else { chart.trail[from - 1].strain }
  strain_at_stop = strain_per_stop + (if to == from { strain_so_far } else { 0 })

  (from > 0 and gives_way(river, chart, horses, route.spot(from - 1), strain_so_far))
    or (any next in from..min(to, stretch_count) {
      gives_way(river, chart, horses, route.spot(next), 0)
    })
    or (0 < to <= stretch_count
      and gives_way(river, chart, horses, route.spot(to - 1), strain_at_stop))
}

// Planks never sink a haul that would have held without them.
pub proof fn planks_do_no_harm(
  river: River,
  chart: Chart,
  planked: Chart,
  roll: Roll,
  route: Route,
) {
  require planked.bell == chart.bell and planked.trail == chart.trail
  require every spot in chart.planks { planked.planks.has(spot) }
  claim if is_too_much(river, planked, roll, route) { is_too_much(river, chart, roll, route) }
}

spec fn has_ample_ice(river: River, chart: Chart, horses: Team, route: Route) -> Bool {
  every stretch in 0..stretch_count {
    spot = route.spot(stretch)
    river.thickness(spot) >= chart.burden(spot, horses).total() + strain_per_stop
  }
}

// Whether the sledge comes to rest on this card today, which has to bear it as it arrives for that.
spec fn spends_the_night(river: River, chart: Chart, roll: Roll, spot: Spot) -> Bool {
  spot.stretch == chart.trail.size + roll.distance() - 1
    and river.thickness(spot) >= chart.burden(spot, roll.horses()).total()
}

// Whether a visit has its card's strain and latest sound, and the worst moment of today and before.
spec fn is_up_to_date(visit: Visit, river: River, morning: Chart, roll: Roll) -> Bool {
  before = morning.trail.get(visit.spot.stretch) else Visit { spot: visit.spot }
  load = morning.load_on(visit.spot, roll.horses())
  added = if spends_the_night(river, morning, roll, visit.spot) { strain_per_stop } else { 0 }
  strain = before.strain + added
  is_new_worst = load + strain > before.worst.load + before.worst.strain

  visit.strain == strain
    and visit.sound
      == ice.sound_under(river.thickness(visit.spot), Burden { load, strain: visit.strain })
    and (if is_new_worst {
      visit.worst.load == load and visit.worst.strain == strain
    } else {
      visit.worst == before.worst
    })
}

// Whether a card of this thickness would have made the same sounds today as the real one did.
spec fn sounds_alike(
  thickness: Thickness,
  river: River,
  morning: Chart,
  roll: Roll,
  spot: Spot,
) -> Bool {
  arriving = morning.burden(spot, roll.horses())
  real = river.thickness(spot)
  ice.sound_under(thickness, arriving) == ice.sound_under(real, arriving)
    and (if spends_the_night(river, morning, roll, spot) {
      ice.sound_under(thickness, arriving.stopped()) == ice.sound_under(real, arriving.stopped())
    })
}

spec fn knows_no_more(earlier: Chart, later: Chart) -> Bool {
  every i in 0..card_count {
    earlier.clues[i].least <= later.clues[i].least and later.clues[i].most <= earlier.clues[i].most
  }
}

// Plays a day. The sledge can't brake, so it goes the whole distance that was rolled. The result
// has the chart as it stood after each thing that happened, for the page to show one at a time.
pub fn Game.haul(edit self, roll: Roll, route: Route) -> List<Chart> {
  claim @river == old @river
  claim fails == (old @chart.is_over() or not old @chart.can_follow(route))
  claim if fails { identical(self, old self) }
  claim if succeeds {
    (@chart.fate == :sunk) == is_too_much(@river, old @chart, roll, route)
  }

  // Nobody sinks on a route whose cards could all bear the team and a night's strain.
  claim if succeeds and has_ample_ice(@river, old @chart, roll.horses(), route) {
    @chart.fate != :sunk
  }

  claim if succeeds and @chart.fate != :sunk {
    reached = old @chart.trail.size + roll.distance()
    @chart.trail.size == min(reached, stretch_count)
      and (@chart.fate == :delivered) == (reached > stretch_count)
      and (@chart.fate == :thawed)
        == (reached <= stretch_count and @chart.days_used >= days_to_thaw)
  }

  // A night adds its strain to the card where the sledge stops, on top of what was there.
  claim if succeeds and @chart.fate != :sunk and @chart.underfoot() is some(here) {
    here.spot == route.spot(@chart.trail.size - 1)
      and here.strain == old @chart.burden(here.spot, roll.horses()).strain + strain_per_stop
  }

  // The record that the ending shows has each card's worst moment, even on the day that it sinks.
  claim if succeeds {
    every stretch, visit in @chart.trail {
      if stretch < old @chart.trail.size - 1 {
        visit == (old @chart.trail)[stretch]
      } else {
        visit.spot == route.spot(stretch) and is_up_to_date(visit, @river, old @chart, roll)
      }
    }
  }

  claim 0 <= @chart.trail.size - old @chart.trail.size <= roll.distance()

  claim if succeeds {
    @chart.days_used == old @chart.days_used + 1 and @chart.horses == roll.horses()
  }

  claim @chart.bell == old @chart.bell
  claim @chart.coins == old @chart.coins
  claim @chart.holes == old @chart.holes
  claim @chart.planks == old @chart.planks

  // Nothing is learned about a card that the sledge hasn't been on today.
  claim every spot: Spot {
    (route.passes(spot) and old @chart.trail.size - 1 <= spot.stretch < @chart.trail.size)
      or @chart.clue(spot) == old @chart.clue(spot)
  }

  // Of a card that it has been on, the village learns what the sounds tell, and no more.
  claim if succeeds {
    every spot: Spot {
      if route.passes(spot) and old @chart.trail.size - 1 <= spot.stretch < @chart.trail.size {
        every thickness: Thickness {
          @chart.clue(spot).allows(thickness)
            == ((old @chart).clue(spot).allows(thickness)
              and sounds_alike(thickness, @river, old @chart, roll, spot))
        }
      }
    }
  }

  // What's shown on the way ends with the real chart, and never says more about a card than that.
  claim if succeeds { result.last() == @chart }
  claim if succeeds {
    every moment in result { knows_no_more(moment, @chart) }
  }

  if @chart.is_over() { fail Refusal.over }
  if not @chart.can_follow(route) { fail Refusal.out_of_reach }

  @hitch(roll.horses())
  var moments: List<Chart> = [@chart]
  for step in 0..roll.distance() {
    // The prover can find these itself, but only after a long search.
    invariant @river == old @river and is_rolling(@chart, old @chart, roll, route, step)
    invariant has_noted_arrivals(@chart, @river, old @chart, route)
    invariant has_heard_arrivals(@chart, @river, old @chart, route)
    invariant moments.last() == @chart
      and (every moment in moments { knows_no_more(moment, @chart) })

    if @chart.is_over() { break }
    @advance(route)
    moments.push(@chart)
  }

  if not @chart.is_over() {
    @stop()
    moments.push(@chart)
  }

  moments
}

fn Game.hitch(edit self, horses: Team) {
  require @chart.fate == :crossing

  @chart.days_used += 1
  @chart.horses = horses
  weigh(edit @chart, @river)
}

fn Game.advance(edit self, route: Route) {
  require @chart.fate == :crossing and @chart.can_follow(route)

  if @chart.trail.size == stretch_count {
    @chart.fate = :delivered
    return
  }

  @chart.trail.push(Visit { spot: route.spot(@chart.trail.size) })
  weigh(edit @chart, @river)
}

fn Game.stop(edit self) {
  require @chart.fate == :crossing

  if edit @chart.trail.last() is some(here) { here.strain += strain_per_stop }
  weigh(edit @chart, @river)
  if @chart.fate == :crossing and @chart.days_used >= days_to_thaw { @chart.fate = :thawed }
}

// The card under the sledge takes the load, and the village learns only what sound it makes.
fn weigh(edit chart: Chart, river: River) {
  here = chart.underfoot() else return
  burden = chart.burden(here.spot, chart.horses)
  chart.hear(burden, ice.sound_under(river.thickness(here.spot), burden))
}
