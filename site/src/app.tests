// Most of these play river 7, whose cards and dice are written out in visits.tests.
import test_tabs { wait }
import ./visits { card, color_on, open_river, text_of }

with test_tabs

test "drilling shows a card's thickness, and is paid for once" {
  tab = open_river(7)
  expect tab.name_of(card("C2")) == "C2: face down"
  tab.click(card("C2"))
  expect tab.name_of(card("C2")) == "C2: 18 thick, holds"
  expect tab.name_of(card("C3")) == "C3: perhaps 17 thick"
  expect text_of(tab, ".news") == "The drill shows that C2 is 18 thick."
  tab.click(card("C2"))
  expect text_of(tab, ".news") == "You already know that C2 is 18 thick."
  expect text_of(tab, ".purse") == "11 coins"
}

test "a drilled card is painted green, orange or red by what it will bear" {
  tab = open_river(7)
  for name in ["D1", "E1", "C1"] { tab.click(card(name)) }
  wait(2s)
  expect color_on(tab, "C1", -28.0, 27.0) == "#57d69b"
  expect color_on(tab, "D1", -33.0, 23.0) == "#ffab4a"
  expect color_on(tab, "E1", -28.0, 27.0) == "#ff6b62"
}

test "the purse runs out" {
  tab = open_river(7)
  for name in ["A1", "A9", "B9", "C9", "D9", "E9", "F9"] { tab.click(card(name)) }
  expect text_of(tab, ".news") == "A hole at F9 costs 2 coins, and you have 1."
  expect text_of(tab, ".purse") == "1 coin"
}

test "on a phone the river is crossed downward, and fits the screen" {
  tab = open_river(7)
  expect tab.bounding_box(card("A12")).x > tab.bounding_box(card("A1")).x
  tab.resize(390, 800)
  wait(1s)
  (first, last) = (tab.bounding_box(card("A1")), tab.bounding_box(card("A12")))
  expect last.x == first.x and last.y > first.y and first.height >= 44.0
  expect not tab.overflows_horizontally(test_tabs.css("html"))
}
