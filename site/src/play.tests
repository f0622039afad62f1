import test_tabs { BrowserTab, css, open_tab, wait }
import ./board/card_words
import ./rules/game { Game }
import ./rules/samples { at }
import ./visits {
  card, color_on, haul, open_river, play_elsewhere, route_shown, steer, team, team_figures, text_of,
}

with test_tabs

fn three_dice(tab: BrowserTab) -> List<Text> {
  [1, 2, 3].map(i => tab.name_of(css(".rolled svg:nth-child({i})")))
}

test "the first day in README.md goes as it says" {
  tab = open_tab("/?river=7")
  tab.set_frame_rate(2)
  expect text_of(tab, "header p") == "Church bell, river 7 | Day 1 of 6 | 12 coins"
  expect route_shown(tab) == "CCCCCCCCCCCC"
  tab.click(card("C2"))
  expect text_of(tab, ".purse, .news") == "11 coins | The drill shows that C2 is 18 thick."
  tab.click("Haul with 3 horses")
  wait(6s)
  expect three_dice(tab) == ["5", "2", "6"]
  expect text_of(tab, ".news")
    == "You roll 13, enough for 3 stretches. The sledge spends the night on C3, whose strain is now 2."
}

test "a haul shows its dice, moves the sledge, and says what the ice gave away" {
  tab = open_river(7)
  steer(tab, ["D1", "D2", "D3"])
  haul(tab, 3)
  expect three_dice(tab) == ["5", "2", "6"] and tab.count(css(".rolled circle")) == 13
  expect text_of(tab, ".news")
    == "You roll 13, enough for 3 stretches. The ice creaks at D1, D2, D3. The sledge spends the night on D3, whose strain is now 2."
  expect tab.name_of(card("D1")) == "D1: 12–14 thick"
  expect tab.name_of(card("D3")) == "D3: 15–16 thick, under the sledge with strain 2"
  expect text_of(tab, ".day") == "Day 2 of 6" and route_shown(tab).size == 9
}

test "a haul is shown a card at a time, and gives no clue before the sledge gets there" {
  tab = open_river(7)
  steer(tab, ["D1", "D2", "D3"])
  tab.click("Haul with 3 horses")
  wait(1s)
  var seen = List<Text>()
  for _ in 0..5 {
    names = ["D1", "D2", "D3"].map(name => tab.name_of(card(name)))
    under = names.first_where(it => it.contains("under the sledge")) else "on the bank"
    seen.push("{under}; {names.count(it => it.contains("–") or it.contains("+"))} heard")
    wait(450ms)
  }

  expect seen == [
    "on the bank; 0 heard",
    "D1: 12–14 thick, under the sledge with strain 0; 1 heard",
    "D2: 12–14 thick, under the sledge with strain 0; 2 heard",
    "D3: 15+ thick, under the sledge with strain 0; 3 heard",
    "D3: 15–16 thick, under the sledge with strain 2; 3 heard",
  ]
}

test "a low roll leaves the sledge stuck, and the strain adds up" {
  // One horse rolls 5, 2 and 3 on river 1.
  tab = open_river(1, :chapel)
  for _ in 0..3 { haul(tab, 1) }
  expect text_of(tab, ".news").starts_with("You roll 3, too few to move.")
  expect text_of(tab, ".news").ends_with("on C1, whose strain is now 6.")
  expect text_of(tab, ".needs") == "Ice needed: 6 to pass, 8 to stop, 12 to leave C1"
  expect text_of(tab, ".day") == "Day 4 of 6"
}

test "while the sledge moves, nothing else can be done, and the ending isn't given away" {
  tab = open_river(7)
  steer(tab, ["E1"])
  tab.click("Haul with 3 horses")
  tab.press("enter")
  tab.click(team(5))
  tab.click(card("E2"))
  expect tab.name_of(card("E1")) == "E1: face down, flagged"
  expect text_of(tab, ".purse") == "12 coins" and tab.is_visible("Haul with 3 horses")
  wait(6s)
  expect text_of(tab, ".news") == "You roll 13, enough for 3 stretches. E1 gives way!"
}

test "the tally doesn't give the ending away while the dice are still rolling" {
  tab = open_river(7)
  steer(tab, ["E1"])
  for key in ["h", "n"] { tab.press(key) }
  expect text_of(tab, "dialog .tally") == "Not tried yet | Not tried yet | Not tried yet"
  wait(6s)
  expect text_of(tab, "dialog .tally") == "Not tried yet | 0 of 1 delivered | Not tried yet"
}

// All that can be found out about the game, in the page or in its dialogs.
fn findings(tab: BrowserTab) -> List<Text> {
  var found = position(tab)
  for key in ["n", "?"] {
    tab.press(key)
    found.push(text_of(tab, "dialog"))
    tab.press("escape")
  }

  found
}

// Each has a card to flag on river 7 and the days' teams. The last haul ends with that headline.
const endings: List<(Text, List<Team>, Text)> = [
  ("E1", [3], "The river takes the bell"),
  ("E12", [5, 4, 5], "The bell rings out!"),
  ("C6", [1, 1, 1, 1, 1, 1], "The thaw has come"),
]

test "however a crossing ends, nothing says so while its last dice are rolling" {
  set_time_limit(120s)
  (flagged, teams, headline) = endings[each(0..endings.size)]
  tab = open_river(7, :chapel)
  steer(tab, [flagged])
  for count in teams[..teams.size - 1] { haul(tab, count) }
  tab.click(team(teams[teams.size - 1]))

  before = findings(tab)
  tab.press("h")
  expect findings(tab).filter(it => not before.has(it)) == []
  wait(6s)
  expect text_of(tab, "#verdict") == headline
}

test "a second press doesn't haul twice" {
  tab = open_river(7)
  tab.double_click("Haul with 3 horses")
  wait(10s)
  expect text_of(tab, ".day") == "Day 2 of 6"
}

test "reloading in the middle of a haul doesn't take it back" {
  tab = open_river(7)
  tab.click(card("C2"))
  tab.click("Haul with 3 horses")
  tab.reload()
  expect text_of(tab, ".gauges p") == "Day 2 of 6 | 11 coins"
  expect text_of(tab, ".news") == "The bell is on its way, with 5 days to go."
}

test "a reload keeps the player's flags and team" {
  tab = open_river(7)
  steer(tab, ["A1", "F6", "A11"])
  haul(tab, 1)
  tab.reload()
  expect (route_shown(tab), text_of(tab, "#haul")) == ("BCDEFEDCBAA", "Haul with 1 horse")
}

// All that the page says of the game, apart from what has only just happened.
fn position(tab: BrowserTab) -> List<Text> {
  tab.texts(css("header p, .team, #haul")) + river.spots.map(spot => tab.name_of(card(spot.name())))
}

// The clicks for each kind of thing that a player can do to a game.
const deeds: List<List<Text>> = [
  [team(5)],
  [card("B2")],
  ["Planks", card("B2")],
  ["Steer", card("A1")],
  ["Steer", card("F12")],
  ["Steer", "Clear flags"],
  [css("#haul")],
  ["New crossing", "Deal the river"],
]

test "whatever is done in one tab, another shows the same game, and so does a reload" {
  set_time_limit(120s)
  first = open_river(7)
  steer(first, ["F12"])
  second = open_river(7)
  before = position(first)

  for target in deeds[each(0..deeds.size)] { second.click(target) }
  wait(4s)
  after = position(second)
  expect after != before and position(first) == after
  second.reload()
  expect position(second) == after and text_of(second, ".needs") == text_of(first, ".needs")
}

test "two tabs play one game, even while one of them is showing a haul" {
  first = open_river(7)
  second = open_tab("/")
  second.set_frame_rate(2)
  first.click("Haul with 3 horses")
  second.click(card("C4"))
  second.click("Haul with 3 horses")
  wait(6s)
  for tab in [first, second] {
    expect text_of(tab, ".gauges p") == "Day 3 of 6 | 11 coins"
    expect tab.name_of(card("C4")) == "C4: 20 thick"
  }
}

test "a tab that has fallen behind saves nothing, and catches up and says so" {
  tab = open_river(7)
  steer(tab, ["F12"])
  play_elsewhere(tab)
  for target in deeds[each(0..deeds.size)] { tab.click(target) }
  expect text_of(tab, ".news") == "That wasn’t done, because the game has moved on in another tab."
  expect text_of(tab, "header p") == "Church bell, river 9 | Day 1 of 6 | 11 coins"
  expect not tab.name_of(card("F12")).contains("flagged")
  haul(tab, 2)
  expect text_of(tab, ".day") == "Day 2 of 6"
}

test "cards that the sledge can't reach are neither drilled nor flagged" {
  tab = open_river(7)
  haul(tab, 3)
  tab.click(card("F4"))
  expect text_of(tab, ".news").starts_with("The sledge can’t get to F4.")
  before = route_shown(tab)
  steer(tab, ["A1", "F4", "C3"])
  expect text_of(tab, ".news") == "The sledge is already on C3."
  expect route_shown(tab) == before and text_of(tab, ".purse") == "12 coins"
}

// The sledge's deck is painted this color, a little below and behind the middle of its card.
fn has_sledge(tab: BrowserTab, name: Str) -> Bool { color_on(tab, name, -25.0, 8.5) == "#a9713f" }

test "the sledge is painted on the card that it stopped on, and open water where it sank" {
  tab = open_river(7)
  steer(tab, ["D1", "D2", "D3"])
  haul(tab, 3)
  expect has_sledge(tab, "D3") and not has_sledge(tab, "D2")

  // D3 is 16 thick, and five horses weigh 16 on top of its strain.
  haul(tab, 5)
  expect not has_sledge(tab, "D3") and color_on(tab, "D3", 14.0, -6.0) == "#04101f"
}

test "the tag under the sledge warns of a team that may be too heavy to hitch there" {
  tab = open_river(7)
  tab.set_reduced_motion(true)
  steer(tab, ["D1", "D2", "D3"])
  haul(tab, 3)

  // D3 is known to be 15 or 16 thick, and has a strain of 2.
  for (horses, color) in [(3, "#f3f8fd"), (4, "#ffab4a"), (5, "#ff6b62")] {
    tab.click(team(horses))
    wait(1s)
    expect color_on(tab, "D3", 0.0, 47.0) == color
  }
}

test "a first visit deals a river, and keeps it once a move has been made" {
  tab = open_tab("/")
  tab.set_frame_rate(2)
  dealt = text_of(tab, ".crossing")
  tab.click(card("C1"))
  tab.reload()
  expect text_of(tab, ".crossing") == dealt and text_of(tab, ".purse") == "11 coins"
}

test "the game goes on when the browser has no room to save it" {
  tab = open_river(7)
  tab.set_storage_full(true)
  tab.click(card("C2"))
  tab.press("h")
  wait(6s)
  tab.click(card("C4"))
  expect text_of(tab, ".gauges p") == "Day 2 of 6 | 10 coins"
  tab.press("2")
  expect text_of(tab, "#haul") == "Haul with 2 horses"
}

// Expects the page's route, risks and guesses to be what the ferryman makes of this chart alone.
fn expect_advice_from(known: Chart, tab: BrowserTab, count: Team) {
  guesses = Belief(known)
  plans = List.filled_by(5, i => forecast.forecast(known, guesses, i + 1, []))
  lanes = plans[count - 1].route.lanes[known.trail.size..]
  expect route_shown(tab) == lanes.map(lane => river.lane_letter(lane)).join("")
  expect team_figures(tab, :risk) == plans.map(it => words.percent(it.risk))
  for spot in river.spots {
    said = tab.name_of(card(spot.name())).split_text(", ").list()[0]
    expect said
      == "{spot.name()}: {card_words.what_is_known(known, guesses, spot, count).cut(',').0}"
  }
}

// The test plays its own game beside the page's, and its chart is proved to hide every other card.
test "on every day, the page's advice comes from the holes and hauls so far and nothing else" {
  set_time_limit(120s)
  tab = open_river(7, :chapel)
  var mirror = Game(deal.deal(7), :chapel)
  days: List<(Str, Team)> = [("C2", 2), ("C4", 3), ("C6", 2), ("C8", 2), ("D10", 3), ("D11", 4)]
  for (hole, count) in days {
    tab.click(team(count))
    tab.click(card(hole))
    mirror.drill(at(hole))
    expect_advice_from(mirror.chart, tab, count)

    route = suggestion.suggest(mirror.chart, Belief(mirror.chart), count, [])
    _ = mirror.haul(team.roll(7, mirror.chart.days_used, count), route)
    haul(tab, count)
  }

  // He can't know that C12 is only 9 thick, and leads the sledge onto it.
  expect text_of(tab, ".news").ends_with("C12 gives way!")
}
