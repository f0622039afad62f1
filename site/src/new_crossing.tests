import test_tabs { BrowserTab, css, open_tab, role }
import ./visits {
  card, deal_river, deliver, haul, open_river, plank, play_elsewhere, route_shown, steer,
  steer_to_deliver, tallies, team, text_of,
}

with test_tabs

test "a new crossing starts afresh, even in the middle of a haul" {
  tab = open_river(7)
  tab.click(card("C2"))
  steer(tab, ["A12"])
  tab.click("Haul with 3 horses")
  tab.click("New crossing")
  expect tab.is_visible("This gives up the crossing that you’re on.")
  tab.click("Great bell")
  tab.type("River number", " 12 ")
  tab.click("Deal the river")
  test_tabs.wait(6s)
  expect text_of(tab, ".crossing") == "Great bell, river 12"
  expect text_of(tab, ".gauges p") == "Day 1 of 6 | 12 coins" and route_shown(tab) == "CCCCCCCCCCCC"
  expect text_of(tab, ".news").starts_with("Get the bell to the church in 6 days.")
}

test "a tool and a team alone bring no warning, and a deal puts both back" {
  tab = open_river(7)
  for target in ["Planks", team(5), "New crossing"] { tab.click(target) }
  expect tab.is_visible("A new crossing") and not tab.has_text(css("dialog"), "gives up")
  tab.type("River number", "9")
  tab.click("Deal the river")
  expect text_of(tab, ".crossing") == "Church bell, river 9"
  expect text_of(tab, ".tools [aria-pressed=true]") == "Drill"
  expect text_of(tab, "#haul") == "Haul with 3 horses"
}

test "a mistyped river isn't dealt, and canceling keeps the crossing" {
  tab = open_river(7)
  tab.click(card("C2"))
  tab.click("New crossing")
  for typed in ["0", "1000000", "seven", "7.5"] {
    tab.type("River number", typed)
    tab.press("enter")
    expect tab.is_visible("Rivers are numbered from 1 to 999999.")
  }

  tab.click("Cancel")
  expect text_of(tab, ".crossing") == "Church bell, river 7"
    and text_of(tab, ".purse") == "11 coins"
}

test "the tally counts each finished river once, under its bell" {
  set_time_limit(120s)
  tab = open_river(7)
  deliver(tab)
  tab.reload()
  expect text_of(tab, ".tally") == "Church bell: 1 of 1 delivered"
  tab.click("Cross another river")
  expect text_of(tab, ".crossing") != "Church bell, river 7"
    and text_of(tab, ".day") == "Day 1 of 6"

  tab.visit("/?river=1&bell=church")
  for _ in 0..6 {
    if tab.count(css(".verdict")) == 0 { haul(tab, 1) }
  }

  tab.click("Change the bell")
  expect text_of(tab, "dialog .tally") == "Not tried yet | 1 of 2 delivered | Not tried yet"
}

test "a bell that's delivered is tallied under no other" {
  set_time_limit(120s)
  tab = open_river(7, :chapel)
  deliver(tab)
  expect text_of(tab, ".tally") == "Chapel bell: 1 of 1 delivered"
  expect tallies(tab) == "1 of 1 delivered | Not tried yet | Not tried yet"
}

test "each bell is shown with its own tries and deliveries" {
  // No two of the six counts are the same.
  var results = List<Text>()
  for (bell, delivered, tries) in [(Bell.chapel, 1, 4), (Bell.church, 2, 5), (Bell.great, 3, 6)] {
    for i in 0..tries {
      number = 100 + results.size
      results.push(
        "\{\"river\":{number},\"bell\":\"{bell.name}\",\"is_delivered\":{i < delivered}}"
      )
    }
  }

  tab = open_river(7)
  crossing = `{"river":7,"bell":"great","moves":[{"haul":[5,{"lanes":[4,4,4,4,4,4,4,4,4,4,4,4]}]}]}`
  tab.store(:local, "logbook", "\{\"crossing\":{crossing},\"results\":[{results.join(",")}]}")
  expect text_of(tab, ".tally") == "Great bell: 3 of 6 delivered"
  expect tallies(tab) == "1 of 4 delivered | 2 of 5 delivered | 3 of 6 delivered"
}

test "giving up after a hole or a haul counts under that bell, and a later win there doesn't" {
  set_time_limit(120s)
  tab = open_river(7)
  if each(true, false) { tab.click(card("C1")) } else { haul(tab, 3) }
  deal_river(tab, 7, "Chapel bell")
  expect tallies(tab) == "Not tried yet | 0 of 1 delivered | Not tried yet"
  deliver(tab)
  expect text_of(tab, "#verdict") == "The bell rings out!"
  expect tallies(tab) == "Not tried yet | 0 of 1 delivered | Not tried yet"
}

test "planks outlast a reload and are shared, and giving them up counts" {
  set_time_limit(120s)
  tab = open_river(7)
  plank(tab, ["C1"])
  tab.reload()
  for showing in [tab, open_river(7)] {
    expect showing.name_of(card("C1")) == "C1: face down, planked, on the route"
    expect text_of(showing, ".purse") == "10 coins"
  }

  deal_river(tab, 9)
  expect tab.count(css(".ice-card[aria-label*=planked]")) == 0
    and text_of(tab, ".purse") == "12 coins"
  expect tallies(tab) == "Not tried yet | 0 of 1 delivered | Not tried yet"
}

test "taking planks up outlasts a reload and is shared, and giving up still counts" {
  set_time_limit(120s)
  tab = open_river(7)
  plank(tab, ["C1", "C2", "C1"])
  tab.reload()
  for showing in [tab, open_river(7)] {
    expect showing.count(css(".ice-card[aria-label*=planked]")) == 1
    expect showing.name_of(card("C2")) == "C2: face down, planked, on the route"
    expect text_of(showing, ".purse") == "10 coins"
  }

  plank(tab, ["C2"])
  expect text_of(tab, ".purse") == "12 coins"
  deal_river(tab, 9)
  expect tallies(tab) == "Not tried yet | 0 of 1 delivered | Not tried yet"
}

test "giving up after planks were only refused counts for nothing" {
  tab = open_river(7)
  plank(tab, ["C4"])
  deal_river(tab, 9)
  expect tallies(tab) == "Not tried yet | Not tried yet | Not tried yet"
}

test "giving up a flag and a team counts for nothing" {
  set_time_limit(120s)
  tab = open_river(7)
  steer(tab, ["C1"])
  tab.click(team(5))
  deal_river(tab, 7, "Chapel bell")
  expect tallies(tab) == "Not tried yet | Not tried yet | Not tried yet"
  deliver(tab)
  expect tallies(tab) == "1 of 1 delivered | Not tried yet | Not tried yet"
}

test "a last haul that's cut short counts as it ended, and a link counts only if it's followed" {
  set_time_limit(120s)
  tab = open_river(7)
  steer_to_deliver(tab)
  for _ in 0..4 { haul(tab, 3) }
  for key in ["2", "h"] { tab.press(key) }
  expect tallies(tab) == "Not tried yet | Not tried yet | Not tried yet"
  deal_river(tab, 9)
  expect tallies(tab) == "Not tried yet | 1 of 1 delivered | Not tried yet"

  tab.click(card("C1"))
  tab.visit("/?river=7&bell=church")
  tab.click("Keep hauling")
  expect tallies(tab) == "Not tried yet | 1 of 1 delivered | Not tried yet"
  tab.visit("/?river=7&bell=church")
  tab.click("Give it up")
  expect tallies(tab) == "Not tried yet | 1 of 2 delivered | Not tried yet"
  tab.reload()
  expect tallies(tab) == "Not tried yet | 1 of 2 delivered | Not tried yet"
}

test "both warnings say that giving up counts" {
  tab = open_river(7)
  if each(true, false) { tab.click(card("C1")) } else { plank(tab, ["C1"]) }
  if each(true, false) { tab.click("New crossing") } else { tab.visit("/?river=8") }
  expect tab.has_text(
    css("dialog"),
    "After a hole, planks or a haul, giving up counts as not delivered.",
  )
}

test "of two tabs that both give up a crossing, only one is counted" {
  first = open_river(7)
  first.click(card("C1"))
  second = open_river(7)
  for tab in [first, second] { tab.visit("/?river=8&bell=chapel") }
  for tab in [first, second] { tab.click("Give it up") }
  for tab in [first, second] {
    expect tallies(tab) == "Not tried yet | 0 of 1 delivered | Not tried yet"
  }
}

test "a deal that's refused gives up neither tab's crossing" {
  tab = open_river(7)
  tab.click(card("C1"))
  play_elsewhere(tab)
  deal_river(tab, 8)
  expect text_of(tab, ".crossing") == "Church bell, river 9"
  expect tallies(tab) == "Not tried yet | Not tried yet | Not tried yet"
}

test "the shared link names the river and the bell" {
  tab = open_river(7, :great)
  steer(tab, ["E1"])
  haul(tab, 3)
  tab.click("Share this river")
  expect (tab.copied() else "").ends_with("/?river=7&bell=great")
}

test "the shared link is a whole address, which deals a friend the same river" {
  tab = open_river(7, :great)
  steer(tab, ["E1"])
  haul(tab, 3)
  tab.visit(each("/", "/#top", "/?from=mail#top"))
  tab.click("Share this river")

  (scheme, rest) = (tab.copied() else "").cut_text("://")
  (host, path) = (rest else "").cut('/')
  expect scheme is "http" | "https"
  expect not host.is_empty() and path == "?river=7&bell=great"

  friend = open_tab("/{path else ""}", browser: "friend")
  expect text_of(friend, ".crossing") == "Great bell, river 7"
}

test "a link asks before it replaces a crossing that's under way" {
  tab = open_river(7)
  tab.click(card("C2"))
  tab.visit("/?river=8&bell=chapel")
  tab.click("Keep hauling")
  tab.reload()
  expect tab.count(role(:dialog)) == 0 and text_of(tab, ".purse") == "11 coins"
  tab.visit("/?river=8&bell=chapel")
  tab.click("Give it up")
  expect text_of(tab, ".crossing") == "Chapel bell, river 8"
}

test "a link to the same river asks nothing, unless it's for another bell" {
  tab = open_river(7)
  tab.click(card("C1"))
  tab.visit("/?river=7")
  expect tab.count(css("dialog")) == 0 and text_of(tab, ".purse") == "11 coins"

  tab.visit("/?river=7&bell=great")
  expect tab.has_text(css("dialog"), "Give up your crossing for river 7?")
  tab.click("Give it up")
  expect text_of(tab, ".crossing, .purse") == "Great bell, river 7 | 12 coins"
  expect tallies(tab) == "Not tried yet | 0 of 1 delivered | Not tried yet"
}

test "a link asks before it pulls up flags, though no move has been made" {
  tab = open_river(7)
  steer(tab, ["A1"])
  tab.visit("/?river=8&bell=chapel")
  tab.click("Keep hauling")
  expect tab.name_of(card("A1")) == "A1: face down, flagged"
}

test "a broken link says so, and changes nothing" {
  tab = open_river(7)
  tab.visit(each("/?river=0", "/?river=8&bell=cow"))
  expect tab.is_visible("That link doesn’t lead to any river.")
  expect text_of(tab, ".crossing") == "Church bell, river 7"
}

test "a tab that has fallen behind doesn't deal over a crossing that it never showed" {
  tab = open_river(7)
  steer(tab, ["E1"])
  haul(tab, 3)
  play_elsewhere(tab)
  for button in each(["Cross another river"][..], ["Change the bell", "Deal the river"][..]) {
    tab.click(button)
  }

  expect text_of(tab, ".crossing, .purse") == "Church bell, river 9 | 11 coins"
}
