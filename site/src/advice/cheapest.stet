// Finds the route whose cards' tolls add up to the least.
import ../rules/river { Lane, Spot, Stretch, card_count, lane_count, stretch_count }
import ../rules/route { Route }

pub type Toll = Int where 0 <= it <= 1_000_000_000_000

// A toll for each card.
pub data Tolls { cards: List<Toll> } where cards.size == card_count

pub fn Tolls.of(toll_at: fn(Spot) -> Toll) -> Tolls {
  Tolls { cards: List.filled_by(card_count, index => toll_at(Spot.at(index))) }
}

// What a route pays from this stretch to the far bank.
pub spec fn paid_from(tolls: Tolls, route: Route, stretch: Int) -> Int {
  if stretch < 0 or stretch >= stretch_count { return 0 }
  tolls.cards[route.spot(stretch).index()] + paid_from(tolls, route, stretch + 1)
}

pub spec fn has_no_toll_over(tolls: Tolls, route: Route, limit: Int) -> Bool {
  every stretch in 0..stretch_count { tolls.cards[route.spot(stretch).index()] <= limit }
}

// A route that pays no more than another has no card that costs more than the whole of that one.
pub proof fn shuns_high_tolls(tolls: Tolls, found: Route, other: Route, limit: Toll) {
  require paid_from(tolls, found, 0) <= paid_from(tolls, other, 0)
  require has_no_toll_over(tolls, other, limit)
  claim has_no_toll_over(tolls, found, stretch_count * limit)
}

// Where routes tie, it keeps straight, and starts near the middle of the river.
pub fn cheapest(tolls: Tolls) -> Route {
  claim every other: Route { paid_from(tolls, result, 0) <= paid_from(tolls, other, 0) }
  claim never panics
  claim terminates

  onward = least_onward(tolls)
  found = walk(onward)
  proof pays_the_least(tolls, onward, found, 0)
  prove every other: Route { onward[other.spot(0).index()] <= paid_from(tolls, other, 0) } by {
    none_pays_less(tolls, onward, other, 0)
  }

  found
}

// For each card, the least that can be paid from there to the far bank, its own toll included.
fn least_onward(tolls: Tolls) -> List<Int> {
  claim is_least_onward(tolls, result)

  var onward = List.filled(card_count, 0)
  for index in reverse 0..card_count {
    onward[index] = least_through(tolls, onward, Spot.at(index))
  }

  onward
}

fn least_through(tolls: Tolls, onward: [Int], spot: Spot) -> Int {
  toll = tolls.cards[spot.index()]
  next = Stretch.of(spot.stretch + 1) else return toll
  toll + onward[best_near(onward, Spot { stretch: next, lane: spot.lane }).index()]
}

// The best of this card and those on either side of it.
fn best_near(onward: [Int], ahead: Spot) -> Spot {
  left = Spot { ..ahead, lane: max(ahead.lane - 1, 0) }
  right = Spot { ..ahead, lane: min(ahead.lane + 1, lane_count - 1) }
  better(onward, better(onward, ahead, left), right)
}

fn better(onward: [Int], first: Spot, second: Spot) -> Spot {
  if onward[second.index()] < onward[first.index()] { second } else { first }
}

fn best_start(onward: [Int]) -> Spot {
  upper = best_near(onward, Spot { stretch: 0, lane: 1 })
  lower = best_near(onward, Spot { stretch: 0, lane: 4 })
  better(onward, better(onward, Spot { stretch: 0, lane: 2 }, upper), lower)
}

fn walk(onward: [Int]) -> Route {
  claim result.spot(0) == best_start(onward)
  claim is_downhill(onward, result)

  var lanes: List<Lane> = [best_start(onward).lane]
  for stretch in 1..stretch_count {
    lanes.push(best_near(onward, Spot { stretch, lane: lanes[stretch - 1] }).lane)
  }

  Route { lanes }
}

spec fn is_least_onward(tolls: Tolls, onward: [Int]) -> Bool {
  onward.size == card_count
    and (every index in 0..card_count {
      onward[index] == least_through(tolls, onward, Spot.at(index))
    })
}

spec fn is_downhill(onward: [Int], route: Route) -> Bool {
  every stretch in 1..stretch_count {
    route.spot(stretch) == best_near(onward, Spot { stretch, lane: route.lanes[stretch - 1] })
  }
}

proof fn none_pays_less(tolls: Tolls, onward: [Int], route: Route, stretch: Stretch) {
  require is_least_onward(tolls, onward)
  claim onward[route.spot(stretch).index()] <= paid_from(tolls, route, stretch)

  if stretch + 1 < stretch_count { none_pays_less(tolls, onward, route, stretch + 1) }
}

proof fn pays_the_least(tolls: Tolls, onward: [Int], route: Route, stretch: Stretch) {
  require is_least_onward(tolls, onward) and is_downhill(onward, route)
  claim onward[route.spot(stretch).index()] == paid_from(tolls, route, stretch)

  if stretch + 1 < stretch_count { pays_the_least(tolls, onward, route, stretch + 1) }
}
