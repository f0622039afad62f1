// Deals a river from its number. It uses whole numbers only, so every browser deals the same one.
import random { Rng }
import ./river {
  Lane, River, Spot, Stretch, Thickness, lane_count, stretch_count, thickest, thinnest,
}

pub type RiverNumber = Int where 1 <= it <= 999_999, "Rivers are numbered from 1 to 999999."

const usual_thickness = 15

// Rivers that have no ford are dealt again, so the rest are a little thicker than usual.
pub const mean_thickness = 15.7

// Some route across every river is at least this thick all the way.
pub const ford_thickness = 14

// A card is a blend of the random numbers around it, with these weights in each direction. Its
// neighbors blend most of the same numbers, which is why they tend to be alike.
pub const blend: List<Int> = [1, 4, 6, 4, 1]

// Each random number lies within this of zero, and the blend is divided by `blend_scale`.
pub const noise_reach = 10
pub const blend_scale = 110

pub fn deal(number: RiverNumber) -> River {
  // The ferryman counts on this much of the promise.
  claim every stretch: Stretch { is_thick_somewhere(result, stretch) }

  var rng = random.new(number)
  loop {
    dealt = deal_once(edit rng)
    if has_ford(dealt) { return dealt }
  }
}

pub spec fn is_thick_somewhere(dealt: River, stretch: Stretch) -> Bool {
  any lane: Lane { dealt.thickness(Spot { stretch, lane }) >= 14 }
}

fn deal_once(edit rng: Rng) -> River {
  margin = blend.size - 1
  noise = List.filled_by(stretch_count + margin, _ => {
    List.filled_by(lane_count + margin, _ => rng.below(2 * noise_reach + 1) - noise_reach)
  })

  River.of(spot => blended(noise, spot))
}

fn blended(noise: [List<Int>], spot: Spot) -> Thickness {
  var sum = 0
  for across, across_weight in blend {
    for along, along_weight in blend {
      sum += across_weight * along_weight * noise[spot.stretch + across][spot.lane + along]
    }
  }

  rounded = (sum + blend_scale / 2).floor_div(blend_scale)
  (usual_thickness + rounded).clamp(thinnest, thickest)
}

fn has_ford(dealt: River) -> Bool {
  claim if result {
    every stretch: Stretch { is_thick_somewhere(dealt, stretch) }
  }

  var reached = river.spots.filter(spot => spot.stretch == 0 and is_fordable(dealt, spot))
  for stretch in 1..stretch_count {
    invariant if not reached.is_empty() {
      every earlier in 0..stretch { is_thick_somewhere(dealt, earlier) }
    }

    reached = river.spots.filter(spot => {
      spot.stretch == stretch
        and is_fordable(dealt, spot)
        and reached.any(earlier => earlier.leads_to(spot))
    })
  }

  not reached.is_empty()
}

fn is_fordable(dealt: River, spot: Spot) -> Bool { dealt.thickness(spot) >= ford_thickness }
