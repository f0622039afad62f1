// Laying planks and taking them up. River 7's cards and dice are written out in visits.tests.
import test_tabs { BrowserTab, css, wait }
import ./rules/river
import ./visits {
  card, haul, open_river, plank, route_shown, steer, team, team_figure, team_figures, text_of,
  tip_of,
}

with test_tabs

fn names(tab: BrowserTab) -> List<Text> { river.spots.map(spot => tab.name_of(card(spot.name()))) }

fn planked(tab: BrowserTab) -> List<Text> {
  names(tab).filter(it => it.contains("planked")).map(it => it.cut(':').0)
}

test "planks reveal nothing as they're laid, and the ranges go by the lighter load" {
  tab = open_river(7)
  steer(tab, ["E1", "E2", "E3"])
  plank(tab, ["E1"])
  expect text_of(tab, ".news") == "You lay planks on E1, which take 3 off its load."
  expect text_of(tab, ".gauges p") == "Day 1 of 6 | 10 coins"
  expect tab.name_of(card("E1")) == "E1: face down, planked, flagged"
  expect names(tab).all(it => it.contains("face down"))

  haul(tab, 3)
  expect text_of(tab, ".news").ends_with(
    "The ice creaks at E1, E2, E3. The sledge spends the night on E3, whose strain is now 2."
  )
  expect ["E1", "E2", "E3"].map(name => tab.name_of(card(name))) == [
    "E1: 9–11 thick, planked",
    "E2: 12–14 thick",
    "E3: 15–16 thick, under the sledge with strain 2",
  ]
}

test "a card's word and the risk count planks, and the teams' loads don't" {
  tab = open_river(7)
  steer(tab, ["E1", "E2", "E3", "E4"])
  for name in ["E1", "E2", "E3", "E4"] { tab.click(card(name)) }
  expect tab.name_of(card("E1")) == "E1: 9 thick, breaks, flagged"
  expect (text_of(tab, ".purse"), team_figure(tab, 3, :risk)) == ("7 coins", ">99%")

  plank(tab, ["E1"])
  for (horses, word) in [(2, "holds"), (4, "breaks"), (3, "don’t stop")] {
    tab.click(team(horses))
    expect tab.name_of(card("E1")) == "E1: 9 thick, {word}, planked, flagged"
  }

  // Of three horses' 216 rolls, 34 stop on E1 and 100 on E2.
  expect team_figure(tab, 3, :risk) == "62%"
  plank(tab, ["E2"])
  expect (text_of(tab, ".purse"), team_figure(tab, 3, :risk)) == ("3 coins", "16%")
  expect team_figures(tab, :load) == ["8", "10", "12", "14", "16"]
  expect text_of(tab, ".needs") == "Ice needed: 12 to pass, 14 to stop"
}

test "a planked card is drilled at the usual price, and shows its true thickness" {
  tab = open_river(7)
  plank(tab, ["F1"])
  tab.click(card("F1"))
  expect tab.name_of(card("F1")).starts_with("F1: 11 thick, holds, planked")
  expect text_of(tab, ".purse") == "9 coins"
}

// What the page says when planks are tried on this card.
fn answer(tab: BrowserTab, name: Str) -> Text {
  plank(tab, [name])
  text_of(tab, ".news")
}

test "planks are refused out of reach or too far ahead, for nothing" {
  tab = open_river(7)
  expect answer(tab, "C4") == "C4 is too far ahead. Planks can be laid within 3 stretches."
  haul(tab, 3)
  expect tab.name_of(card("C3")).contains("under the sledge")
  for name in ["C2", "A4"] {
    expect answer(tab, name).starts_with("The sledge can’t get to {name}.")
  }

  expect answer(tab, "C7").starts_with("C7 is too far ahead.")
  expect answer(tab, "C6").starts_with("You lay planks on C6")
  expect text_of(tab, ".purse") == "10 coins" and planked(tab) == ["C6"]
}

test "planks are refused for want of coins, and the last coin is kept" {
  tab = open_river(7)
  plank(tab, ["A1", "B1", "C1", "D1", "E1"])
  tab.click(card("A1"))
  expect answer(tab, "F1") == "Planks cost 2 coins, and you have 1."
  expect text_of(tab, ".purse") == "1 coin" and planked(tab) == ["A1", "B1", "C1", "D1", "E1"]
}

test "nothing is laid during a haul, or after the ending" {
  tab = open_river(7)
  steer(tab, ["D1", "D2", "D3"])
  for key in ["p", "h"] { tab.press(key) }
  tab.click(card("D3"))
  wait(6s)
  haul(tab, 5)
  expect tab.is_visible("The river takes the bell")
  tab.click(card("D4"))
  expect text_of(tab, ".purse") == "12 coins" and planked(tab) == []
}

test "planks can be laid with the keyboard alone" {
  tab = open_river(7)
  tab.focus(card("C1"))
  for key in ["p", "right", "enter"] { tab.press(key) }
  expect text_of(tab, ".tools [aria-pressed=true]") == "Planks" and planked(tab) == ["C2"]
}

test "of two tabs that pick one card, the first planks it and the second takes them up" {
  tabs = [open_river(7), open_river(7)]
  for tab in tabs { tab.click("Planks") }
  tabs[0].click(card("C1"))
  for tab in tabs {
    expect text_of(tab, ".purse") == "10 coins" and planked(tab) == ["C1"]
  }

  tabs[1].click(card("C1"))
  for tab in tabs {
    expect text_of(tab, ".purse") == "12 coins" and planked(tab) == []
  }
}

test "a tab that missed the same pick in another neither repeats it nor undoes it" {
  tab = open_river(7)
  var moves = List<Text>()
  for (move, coins) in [("plank", 10), ("take_up", 12)] {
    moves.push(`{"` + move + `":{"stretch":0,"lane":2}}`)
    saved = `{"crossing":{"river":7,"bell":"church","moves":[` + moves.join(",") + "]}}"
    tab.store(:local, "logbook", saved, is_heard: false)
    expect answer(tab, "C1") == "That wasn’t done, because the game has moved on in another tab."
    expect text_of(tab, ".purse") == "{coins} coins"
  }
}

test "picking planks takes them up, the ferryman follows, and they can be laid again" {
  set_time_limit(120s)
  tab = open_river(7)
  at_first = names(tab)
  expect (route_shown(tab), team_figure(tab, 3, :risk)) == ("CCCCCCCCCCCC", "29%")
  plank(tab, ["F2"])
  expect tab.name_of(card("F2")) == "F2: face down, planked, on the route"
  expect (text_of(tab, ".purse"), team_figure(tab, 3, :risk)) == ("10 coins", "24%")

  expect answer(tab, "F2") == "You take up the planks on F2, and get 2 coins back."
  expect names(tab) == at_first and team_figure(tab, 3, :risk) == "29%"
  expect text_of(tab, ".gauges p") == "Day 1 of 6 | 12 coins"

  plank(tab, ["F2"])
  expect text_of(tab, ".purse") == "10 coins" and planked(tab) == ["F2"]
}

test "once planks are taken up, a card's word and the risk go by the full load" {
  tab = open_river(7)
  steer(tab, ["E1", "E2", "E3", "E4"])
  for name in ["E1", "E2", "E3", "E4"] { tab.click(card(name)) }
  plank(tab, ["E1", "E2"])
  expect (text_of(tab, ".purse"), team_figure(tab, 3, :risk)) == ("3 coins", "16%")
  plank(tab, ["E2"])
  expect (text_of(tab, ".purse"), team_figure(tab, 3, :risk)) == ("5 coins", "62%")
  plank(tab, ["E1"])
  expect (text_of(tab, ".purse"), team_figure(tab, 3, :risk)) == ("7 coins", ">99%")
  expect tab.name_of(card("E1")) == "E1: 9 thick, breaks, flagged"
}

test "planks come up with an empty purse, and pay for others" {
  tab = open_river(7)
  plank(tab, ["A1", "B1", "C1", "D1", "E1", "F1"])
  expect text_of(tab, ".purse") == "0 coins"
  plank(tab, ["A1"])
  expect text_of(tab, ".purse") == "2 coins" and planked(tab) == ["B1", "C1", "D1", "E1", "F1"]
  expect answer(tab, "A2").starts_with("You lay planks on A2")
  expect text_of(tab, ".purse") == "0 coins"
}

test "planks come up on a later day, unless the sledge can't get to them" {
  set_time_limit(120s)
  tab = open_river(7)
  steer(tab, ["C1", "C2", "C3", "C4", "D5", "D6"])
  plank(tab, ["C2", "A3"])
  haul(tab, 3)
  plank(tab, ["D6"])
  haul(tab, 1)
  expect tab.name_of(card("C4")).contains("under the sledge")
  for name in ["C2", "A3"] {
    expect answer(tab, name).starts_with("The sledge can’t get to {name}.")
  }

  expect text_of(tab, ".purse") == "6 coins"
  expect answer(tab, "D6") == "You take up the planks on D6, and get 2 coins back."
  expect text_of(tab, ".purse") == "8 coins" and planked(tab) == ["C2", "A3"]
}

test "Drill and Steer leave planks alone, and taking them up leaves the hole and the flag" {
  tab = open_river(7)
  plank(tab, ["C1"])
  tab.click(card("C1"))
  steer(tab, ["C1"])
  expect tab.name_of(card("C1")) == "C1: 19 thick, holds, planked, flagged"
  expect text_of(tab, ".purse") == "9 coins"
  plank(tab, ["C1"])
  expect tab.name_of(card("C1")) == "C1: 19 thick, holds, flagged"
  expect text_of(tab, ".purse") == "11 coins"
}

test "nothing is taken up during a haul, or after the ending" {
  tab = open_river(7)
  steer(tab, ["D1"])
  plank(tab, ["E2"])
  for key in ["2", "p", "h"] { tab.press(key) }
  tab.click(card("E2"))
  wait(6s)
  expect text_of(tab, ".gauges p") == "Day 2 of 6 | 10 coins"
  haul(tab, 5)
  expect tab.is_visible("The river takes the bell")
  tab.click(card("E2"))
  expect text_of(tab, ".purse") == "10 coins" and planked(tab) == ["E2"]
}

test "planks that hold the sledge up stay down, whichever team is chosen next" {
  tab = open_river(7)
  steer(tab, ["F1"])
  plank(tab, ["F1"])
  haul(tab, 2)
  tab.click(team(1))
  expect answer(tab, "F1")
    == "Without its planks, F1 would break under the sledge and the 2 horses that brought it."
  expect tab.name_of(card("F1")) == "F1: 10–11 thick, planked, under the sledge with strain 2"
  expect text_of(tab, ".gauges p") == "Day 2 of 6 | 10 coins"
}

test "planks that the sledge can do without come up from under it, and reveal nothing" {
  tab = open_river(7)
  steer(tab, ["D1"])
  plank(tab, ["D1"])
  haul(tab, 2)
  expect tab.name_of(card("D1")) == "D1: 12+ thick, planked, under the sledge with strain 2"
  expect answer(tab, "D1") == "You take up the planks on D1, and get 2 coins back."
  expect tab.name_of(card("D1")) == "D1: 12+ thick, under the sledge with strain 2"
  expect text_of(tab, ".needs") == "Ice needed: 10 to pass, 12 to stop, 12 to leave D1"
  expect text_of(tab, ".gauges p") == "Day 2 of 6 | 12 coins"
}

test "a tip gives a card's chances with planks, and the route takes them once they're laid" {
  tab = open_river(7)
  steer(tab, ["F2"])
  for name in ["E1", "F1"] { tab.click(card(name)) }
  expect not tip_of(tab, "F1").contains("planks")
  tab.click("Planks")
  expect tip_of(tab, "F1")
    == "F1 holds 3 horses: 0% passing, 0% stopping. With planks, for 2 coins: 100% passing, 100% stopping."
  expect tip_of(tab, "E1").contains(" With planks, for 2 coins: 100% passing, 0% stopping.")
  expect route_shown(tab).starts_with("EF")

  tab.click(card("F1"))
  expect route_shown(tab).starts_with("FF")
  expect tip_of(tab, "F1")
    == "F1 holds 3 horses: 100% passing, 100% stopping. Take up its planks for 2 coins back. The dice stop you here 16% of the time."
}

fn tips_saying(tab: BrowserTab, phrase: Str) -> Text {
  river.spots.map(spot => spot.name()).filter(name => tip_of(tab, name).contains(phrase)).join(" ")
}

fn offered(tab: BrowserTab) -> Text { tips_saying(tab, "With planks") }

test "only cards that can take planks have those chances, and they're the ones that planks give" {
  set_time_limit(120s)
  tab = open_river(7)
  steer(tab, ["A1", "A2", "A3"])
  haul(tab, 3)
  tab.click(team(5))
  tab.click("Planks")
  expect offered(tab) == "A3 A4 B4 A5 B5 C5 A6 B6 C6 D6"
  expect not tip_of(tab, "A7").contains("Drill")

  // The first is strained by the sledge, and the rest are face down.
  for name in ["A3", "A4", "B5", "D6"] {
    offer = tip_of(tab, name).cut_text("2 coins: ").1 else panic("planks are offered")
    tab.click(card(name))
    expect tip_of(tab, name).cut('.').0 == "{name} holds 5 horses: {offer.cut('.').0}"
  }

  expect offered(tab) == "B4 A5 C5 A6 B6 C6"
  for name in ["B4", "A5"] { tab.click(card(name)) }
  expect text_of(tab, ".purse") == "0 coins" and offered(tab) == ""
}

test "a tip offers to take planks up only where a pick would" {
  set_time_limit(120s)
  tab = open_river(7)
  steer(tab, ["F1"])
  plank(tab, ["E1", "F1", "A2", "E2", "F2", "F3"])
  expect tips_saying(tab, "Take up") == ""
  tab.click("Planks")
  expect tips_saying(tab, "Take up") == "E1 F1 A2 E2 F2 F3"
  tab.click(team(2))
  tab.click(css("#haul"))
  expect tips_saying(tab, "Take up") == ""

  // F1's planks are holding the sledge up.
  wait(6s)
  expect tips_saying(tab, "Take up") == "E2 F2 F3"
}

test "the tool's hint and How to play explain planks" {
  tab = open_river(7)
  tab.click("Planks")
  expect text_of(tab, ".tools .hint")
    == "Pick a card within 3 stretches: 3 off its load, for 2 coins. Pick again to take planks up."
  tab.press("?")
  expect tab.has_text(
    css("dialog"),
    "Planks take 3 off the load on one card for as long as they’re down, and cost 2 coins",
  )
  expect tab.has_text(css("dialog"), "under the sledge, or up to 3 cards ahead")
  expect tab.has_text(css("dialog"), "again with Planks to take them up and get the 2 coins back")
}
