// Short ways for tests to write spots, routes and rivers.
import ./river { Lane, River, Spot, Thickness }
import ./route { Route }

pub fn at(name: Str) -> Spot {
  river.spots.first_where(spot => spot.name() == name) else panic("no card is named {name}")
}

// The route that has these lanes' letters, such as "AABBCCDDEEFF".
pub fn by_way_of(letters: Str) -> Route {
  Route { lanes: letters.bytes.map(letter => Lane(Int(letter - 'A'))) }
}

pub fn straight(lane: Lane) -> Route { Route { lanes: List.filled(river.stretch_count, lane) } }

// A river that is the same all over, apart from the cards that are named.
pub fn river_of(usual: Thickness, others: [(Str, Thickness)] = []) -> River {
  River.of(spot => others.first_where(other => other.0 == spot.name())?.1 else usual)
}
