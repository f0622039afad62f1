// The ferryman, and the promise of a way over that is 14 thick or more. River 296 begins with
// 14, 11, 10, 10, 11 and 13.
import test_tabs { BrowserTab }
import ./rules/deal { RiverNumber }
import ./visits { card, open_river, route_shown, team, team_figure, text_of, tip_of }

with test_tabs

fn open_drilled(number: RiverNumber, holes: [Str]) -> BrowserTab {
  tab = open_river(number)
  for name in holes { tab.click(card(name)) }
  tab
}

test "with five cards of a stretch under 14, the ferryman counts on the sixth" {
  tab = open_drilled(296, ["B1", "C1", "D1", "E1", "F1"])
  expect tip_of(tab, "A1").starts_with("A1 holds 3 horses: 100% passing, 100% stopping.")
  expect any it in 14..=24 {
    tab.name_of(card("A1")) == "A1: perhaps {it} thick, on the route"
  }

  expect team_figure(tab, 3, :risk).cut('%').0.to_int() is some(percent) and percent < 48

  tab.click(team(4))
  expect tip_of(tab, "A1").starts_with("A1 holds 4 horses: 100% passing, ")
  expect not tip_of(tab, "A1").contains("100% stopping")
  tab.click(card("A1"))
  expect tab.name_of(card("A1")).starts_with("A1: 14 thick") and text_of(tab, ".purse") == "6 coins"
}

test "he counts on it in the chances with planks too, and the card stays a guess under them" {
  tab = open_drilled(296, ["B1", "C1", "D1", "E1", "F1"])
  for target in [team(4), "Planks"] { tab.click(target) }
  expect tip_of(tab, "A1")
    == "A1 holds 4 horses: 100% passing, 10% stopping. "
      + "With planks, for 2 coins: 100% passing, 100% stopping. "
      + "The dice stop you here 3% of the time."

  tab.click(card("A1"))
  expect text_of(tab, ".purse") == "5 coins"
  expect tab.name_of(card("A1")) == "A1: perhaps 14 thick, planked, on the route"
}

test "he does so at the other side of the river too" {
  tab = open_drilled(247, ["A1", "B1", "C1", "D1", "E1"])
  expect route_shown(tab).starts_with("F")
  expect tip_of(tab, "F1").starts_with("F1 holds 3 horses: 100% passing, 100% stopping.")
}

test "with only four of them known, he makes nothing of the promise" {
  tab = open_drilled(296, ["B1", "C1", "D1", "E1"])
  expect tab.name_of(card("A1")).starts_with("A1: perhaps 13 thick")
  expect tip_of(tab, "A1").starts_with("A1 holds 3 horses: 80% passing, 30% stopping.")
  expect team_figure(tab, 3, :risk) == "52%"
}
