import test_tabs { open_tab }
import ./visits { open_river, steer, text_of }

// Only the chapel bell can be got over river 94, and all but the great bell over river 3. The page
// draws the first two as it opens, in case nothing is saved.
const draws: List<RiverNumber> = [94, 3, 94, 3, 7]

data Loaded { drawn: Int = 0 }

Loaded is Lottery {
  fn draw(edit self) -> RiverNumber {
    @drawn += 1
    draws[@drawn - 1]
  }
}

with test_tabs, Lottery = Loaded {}

const picks: List<(Bell, Text)> = [
  (:chapel, "Chapel bell, river 94"),
  (:church, "Church bell, river 3"),
  (:great, "Great bell, river 7"),
]

test "a first visit passes over a river that can't be won" {
  expect text_of(open_tab("/"), ".crossing") == "Church bell, river 3"
}

test "another river is the first drawn that can be won with the same bell" {
  (bell, picked) = picks[each(0..picks.size)]
  tab = open_river(7, bell)
  steer(tab, ["E1"])
  visits.haul(tab, 3)
  tab.click("Cross another river")
  expect text_of(tab, ".crossing") == picked
}

test "a blank number deals the first river drawn that can be won with the newly chosen bell" {
  (bell, picked) = picks[each(0..picks.size)]
  tab = open_river(8, if bell == :chapel { :great } else { :chapel })
  tab.click("New crossing")
  tab.click(bell.title)
  tab.click("Deal the river")
  expect text_of(tab, ".crossing") == picked
}

test "a typed or linked number is dealt, though it can't be won" {
  tab = open_river(129)
  expect text_of(tab, ".crossing") == "Church bell, river 129"
  tab.click("New crossing")
  tab.type("River number", "94")
  tab.click("Deal the river")
  expect text_of(tab, ".crossing") == "Church bell, river 94"
}
