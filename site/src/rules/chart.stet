// A chart is everything that the village can see or has found out. It has no thickness cards in it,
// so code that's given only a chart can't peek at one.
import ./ice { Burden, Clue, Sound, Weight }
import ./river { Spot, card_count, stretch_count }
import ./route { Route }
import ./team { Bell, Team }

pub const days_to_thaw = 6
pub const purse = 12

// A hole costs one coin within this many stretches of the sledge, and two beyond that.
pub const cheap_reach = 3

// Planks can be laid up to this many stretches ahead of the sledge.
pub const plank_reach = 3
pub const plank_price = 2

pub type Fate = crossing | delivered | sunk | thawed

// A card that the sledge has been on. `worst` is the most that it had to bear, and `sound` is the
// latest that it made.
pub data Visit {
  spot: Spot,
  strain: Weight = 0,
  worst: Burden = Burden { load: 0 },
  sound: Sound = :quiet,
}

// Keeps the burden if it's the worst so far.
pub fn Visit.note_burden(edit self, burden: Burden) {
  if burden.total() > @worst.total() { @worst = burden }
}

pub data Chart {
  bell: Bell,
  horses: Team = 1,
  days_used: Int = 0,
  coins: Int = purse,
  clues: List<Clue> = List.filled(card_count, Clue {}),
  holes: List<Spot> = [],
  planks: List<Spot> = [],
  // This has a visit for each stretch that the sledge has reached, in order.
  trail: List<Visit> = [],
  fate: Fate = :crossing,
} where clues.size == card_count and trail.size <= stretch_count

pub fn Chart.clue(self, spot: Spot) -> Clue { @clues[spot.index()] }
pub fn Chart.is_over(self) -> Bool { @fate != :crossing }
pub fn Chart.days_left(self) -> Int { days_to_thaw - @days_used }

// Steps count from the sledge, so its own stretch is 0 steps away and the next is 1. The near bank
// counts as stretch -1, and the far bank as the one after the last.
pub fn Chart.steps_to(self, stretch: Int) -> Int { stretch - @stretch_after(0) }

pub fn Chart.stretch_after(self, steps: Int) -> Int { @trail.size - 1 + steps }
pub fn Chart.steps_left(self) -> Int { @steps_to(stretch_count) }
pub fn Chart.is_ahead(self, spot: Spot) -> Bool { @steps_to(spot.stretch) > 0 }

// The card under the sledge, which is none on either bank.
pub fn Chart.underfoot(self) -> Visit? {
  // The claims about breaking rely on this to find the sledge.
  claim if @fate == :delivered { result is none } else { result == @trail.last() }

  if @fate == :delivered or @trail.is_empty() { none } else { @trail[@trail.size - 1] }
}

// Whether the sledge is on this card, or could still get to it.
pub fn Chart.can_reach(self, spot: Spot) -> Bool {
  // No card is ruled out that lies ahead on a route from here.
  claim every route: Route {
    if @can_follow(route)
        and route.passes(spot)
        and @has_unbroken_trail()
        and spot.stretch >= @trail.size - 1 {
      result
    }
  }

  // And none is offered that's behind the sledge, or too far to one side.
  claim if result and @trail.last() is some(here) {
    (spot.lane - here.spot.lane).abs() <= spot.stretch - here.spot.stretch
  }

  here = @trail.last() else return true
  here.spot == spot or here.spot.leads_to(spot)
}

// A flag counts only where the route could still be bent to pass it.
pub fn Chart.can_steer_to(self, spot: Spot) -> Bool { @is_ahead(spot) and @can_reach(spot) }

pub fn Chart.can_follow(self, route: Route) -> Bool {
  claim result
    == (@trail.is_empty()
      or route.spot(@trail[@trail.size - 1].spot.stretch) == @trail[@trail.size - 1].spot)

  here = @trail.last() else return true
  route.passes(here.spot)
}

// Whether the sledge has taken the stretches in order, and never jumped a lane.
pub spec fn Chart.has_unbroken_trail(self) -> Bool {
  every stretch, visit in @trail {
    visit.spot.stretch == stretch
      and (every earlier in 0..stretch {
        earlier < stretch - 1 or -1 <= visit.spot.lane - @trail[earlier].spot.lane <= 1
      })
  }
}

pub spec fn Chart.has_crossed(self, spot: Spot) -> Bool {
  spot.stretch < @trail.size and @trail[spot.stretch].spot == spot
}

// The load that a team puts on a card, which is 3 less on planks.
pub spec fn Chart.load_on(self, spot: Spot, horses: Team) -> Int {
  team.load(@bell, horses) - (if @planks.has(spot) { 3 } else { 0 })
}

// What a card would have to bear, if this team were on it now.
pub fn Chart.burden(self, spot: Spot, horses: Team) -> Burden {
  claim result.load == @load_on(spot, horses)
  claim result.strain == (if @has_crossed(spot) { @trail[spot.stretch].strain } else { 0 })

  var bare = Burden { load: team.load(@bell, horses) }
  if @trail.get(spot.stretch) is some(visit) and visit.spot == spot { bare.strain = visit.strain }
  if @planks.has(spot) { bare.planked() } else { bare }
}

// Notes the sound that the card under the sledge has made.
pub fn Chart.hear(edit self, burden: Burden, sound: Sound) {
  require not @trail.is_empty()

  edit here = @trail[@trail.size - 1]
  here.note_burden(burden)
  here.sound = sound
  @clues[here.spot.index()] = @clues[here.spot.index()].after(burden, sound)
  if sound == :crack { @fate = :sunk }
}

pub fn Chart.drill_price(self, spot: Spot) -> Int {
  claim result == (if spot.stretch - (@trail.size - 1) <= 3 { 1 } else { 2 })

  if @steps_to(spot.stretch) <= cheap_reach { 1 } else { 2 }
}

pub type Refusal =
  | over
  | out_of_reach
  | already_known
  | too_poor_for_a_hole
  | too_far
  | already_planked
  | too_poor_for_planks
  | not_planked
  | holding_the_sledge

// Why a hole can't be drilled here, or none if it can.
pub fn Chart.drill_refusal(self, spot: Spot) -> Refusal? {
  // Any card may be drilled that's still in doubt, if the sledge can get to it and the purse can
  // pay.
  claim (result is none)
    == (@fate == :crossing
      and @can_reach(spot)
      and @clue(spot).least != @clue(spot).most
      and @coins >= @drill_price(spot))

  if @is_over() { return :over }
  if not @can_reach(spot) { return :out_of_reach }
  if @clue(spot).is_exact() { return :already_known }
  if @coins < @drill_price(spot) { :too_poor_for_a_hole } else { none }
}

// Why planks can't be laid here, or none if they can.
pub fn Chart.plank_refusal(self, spot: Spot) -> Refusal? {
  spec is_in_reach = @fate == :crossing and @can_reach(spot)
  spec is_near = is_in_reach and spot.stretch - (@trail.size - 1) <= 3
  claim (result is none) == (is_near and not @planks.has(spot) and @coins >= 2)

  // The reason is the first that applies.
  claim (result == :over) == (@fate != :crossing)
  claim (result == :out_of_reach) == (@fate == :crossing and not is_in_reach)
  claim (result == :too_far) == (is_in_reach and not is_near)
  claim (result == :already_planked) == (is_near and @planks.has(spot))
  claim (result == :too_poor_for_planks) == (is_near and not @planks.has(spot) and @coins < 2)

  if @is_over() { return :over }
  if not @can_reach(spot) { return :out_of_reach }
  if @steps_to(spot.stretch) > plank_reach { return :too_far }
  if @planks.has(spot) { return :already_planked }
  if @coins < plank_price { :too_poor_for_planks } else { none }
}

// Why planks can't be taken up from here, or none if they can.
pub fn Chart.take_up_refusal(self, spot: Spot) -> Refusal? {
  spec is_in_reach = @fate == :crossing and @can_reach(spot)
  spec is_at_hand = is_in_reach and @planks.has(spot)
  spec is_needed = @underfoot() is some(visit)
    and visit.spot == spot
    and team.load(@bell, @horses) > @clue(spot).least - visit.strain

  claim (result is none) == (is_at_hand and not is_needed)

  // The reason is the first that applies.
  claim (result == :over) == (@fate != :crossing)
  claim (result == :out_of_reach) == (@fate == :crossing and not is_in_reach)
  claim (result == :not_planked) == (is_in_reach and not is_at_hand)
  claim (result == :holding_the_sledge) == (is_at_hand and is_needed)

  if @is_over() { return :over }
  if not @can_reach(spot) { return :out_of_reach }
  if not @planks.has(spot) { return :not_planked }
  if @underfoot() is some(here) and here.spot == spot {
    bare = Burden { load: team.load(@bell, @horses), strain: here.strain }
    if @clue(spot).verdict(bare) != :holds { return :holding_the_sledge }
  }

  none
}
