// Most of these play river 7, whose cards and dice are written out in visits.tests.
import test_tabs { css, role, wait }
import ./visits {
  card, color_on, haul, open_river, route_shown, steer, team, team_figures, team_line, text_of,
  tip_of,
}

with test_tabs

test "drilling shows a card's thickness, and is paid for once" {
  tab = open_river(7)
  expect tab.name_of(card("C2")) == "C2: face down, on the route"
  tab.click(card("C2"))
  expect tab.name_of(card("C2")) == "C2: 18 thick, holds, on the route"
  expect tab.name_of(card("C3")) == "C3: perhaps 18 thick, on the route"
  expect text_of(tab, ".news") == "The drill shows that C2 is 18 thick."
  tab.click(card("C2"))
  expect text_of(tab, ".news") == "You already know that C2 is 18 thick."
  expect text_of(tab, ".purse") == "11 coins"
}

test "a drilled card is painted green, orange or red by what it will bear" {
  tab = open_river(7)
  for name in ["D1", "E1", "C1"] { tab.click(card(name)) }
  wait(2s)
  expect color_on(tab, "C1", -28.0, 27.0) == "#57d69b"
  expect color_on(tab, "D1", -33.0, 23.0) == "#ffab4a"
  expect color_on(tab, "E1", -28.0, 27.0) == "#ff6b62"
}

test "the purse runs out" {
  tab = open_river(7)
  for name in ["A1", "A9", "B9", "C9", "D9", "E9", "F9"] { tab.click(card(name)) }
  expect text_of(tab, ".news") == "A hole at F9 costs 2 coins, and you have 1."
  expect text_of(tab, ".purse") == "1 coin"
}

test "each team shows its load, and the chosen one says what ice it needs" {
  tab = open_river(7, :great)
  expect team_figures(tab, :load) == ["9", "11", "13", "15", "17"]
  tab.click(team(2))
  expect text_of(tab, ".needs") == "Ice needed: 11 to pass, 13 to stop"
}

test "a team's risk and pace are those of its dice, once the cards ahead are known" {
  tab = open_river(7)
  for name in ["F1", "E2", "D3"] { tab.click(card(name)) }
  tab.click("Steer")
  for name in ["F1", "E2", "D3"] { tab.click(card(name)) }

  // F1 is 11 thick. Two horses break it only by stopping there, with 18 of their 36 rolls. Three
  // break it unless they're stuck on the bank, with 1 of their 216.
  expect team_figures(tab, :risk) == ["0%", "50%", ">99%", "100%", "100%"]
  expect team_figures(tab, :risk, tone: "good") == ["0%"]
  expect team_figures(tab, :in_time) == ["0%", "<1%", "70%", ">99%", ">99%"]
  tab.click(team(2))
  expect tip_of(tab, "F1")
    == "F1 holds 2 horses: 100% passing, 0% stopping. The dice stop you here 50% of the time."
}

test "each team's risk and pace are marked as good, fair or poor" {
  tab = open_river(7)
  expect team_figures(tab, :risk)[..3] == ["2%", "11%", "29%"]
  expect team_figures(tab, :risk, tone: "good") == ["2%"]
  expect team_figures(tab, :risk, tone: "fair") == ["11%"]
  expect team_figures(tab, :risk, tone: "poor") == team_figures(tab, :risk)[2..]

  expect team_figures(tab, :in_time) == ["0%", "<1%", "70%", ">99%", ">99%"]
  expect team_figures(tab, :in_time, tone: "poor") == ["0%", "<1%"]
  expect team_figures(tab, :in_time, tone: "fair") == ["70%"]
  expect team_figures(tab, :in_time, tone: "good") == [">99%", ">99%"]
}

test "a card that bears four horses is on their route, and five are led round it" {
  tab = open_river(7)
  tab.click(card("C10"))
  tab.click(team(4))
  expect tab.name_of(card("C10")) == "C10: 15 thick, don’t stop, on the route"
  tab.click(team(5))
  expect tab.name_of(card("C10")) == "C10: 15 thick, breaks"
}

test "flags bend the route for free, and clearing them gives it back" {
  tab = open_river(7)
  expect route_shown(tab) == "CCCCCCCCCCCC"
  tab.click("Steer")
  for name in ["A1", "F6", "A11"] { tab.click(card(name)) }
  expect route_shown(tab) == "ABCDEFEDCBAA" and text_of(tab, ".purse") == "12 coins"
  wait(2s)
  expect color_on(tab, "E5", -36.5, 10.0) == "#ffc94d"
    and color_on(tab, "C5", -36.5, 10.0) != "#ffc94d"
  tab.click("Clear flags")
  expect route_shown(tab) == "CCCCCCCCCCCC"
}

test "a flag is pulled up by picking it again, and the news tells of that and of clearing them" {
  tab = open_river(7)
  tab.click("Steer")
  tab.click(card("A1"))
  expect route_shown(tab) == "AAAAAAAAAAAA" and tab.is_visible("Clear flags")
  tab.click(card("A1"))
  expect text_of(tab, ".news") == "You pull up the flag at A1."
  expect route_shown(tab) == "CCCCCCCCCCCC" and not tab.is_visible("Clear flags")

  tab.click(card("F6"))
  tab.click("Clear flags")
  expect text_of(tab, ".news") == "The route is the ferryman’s again."
  expect text_of(tab, ".purse") == "12 coins"
}

test "a day can be played with the keyboard alone" {
  tab = open_river(7)
  tab.focus(card("C1"))
  for key in ["left", "up", "right", "enter"] { tab.press(key) }
  expect text_of(tab, ".news") == "The drill shows that B2 is 21 thick."
  for key in ["s", "down", "down", "enter", "2", "h"] { tab.press(key) }
  wait(6s)
  expect text_of(tab, ".news").starts_with("You roll 7, enough for 1 stretch.")
  expect tab.name_of(card("D2")).ends_with("flagged")
}

test "holding the haul key down hauls once" {
  tab = open_river(7)
  tab.key_down("h")
  wait(6s)
  tab.key_repeat("h")
  wait(6s)
  expect text_of(tab, ".day") == "Day 2 of 6"
}

test "keys do nothing to the game while the rules are open" {
  tab = open_river(7)
  tab.press("?")
  expect tab.is_visible("load > thickness − strain")
  tab.press("h")
  tab.press("escape")
  wait(6s)
  expect text_of(tab, ".day") == "Day 1 of 6" and not tab.is_visible("load > thickness − strain")
}

test "with reduced motion, a drilled card is face up at once" {
  tab = open_river(7)
  tab.set_reduced_motion(true)
  tab.set_frame_rate(20)
  tab.click(card("C1"))
  wait(100ms)
  expect color_on(tab, "C1", -28.0, 27.0) == "#57d69b"
}

test "muting is remembered" {
  tab = open_river(7)
  expect tab.attribute("Mute", "aria-pressed") == "false"
  tab.press("m")
  tab.reload()
  expect tab.attribute("Mute", "aria-pressed") == "true"
}

test "no run of random steps breaks the page" {
  set_time_limit(120s)
  tab = open_river(7)
  tab.run_random_steps(80)
}

test "the cards where today's dice may stop are tagged, counting from the sledge" {
  tab = open_river(7)
  tab.set_reduced_motion(true)
  steer(tab, ["C3", "C8"])
  haul(tab, 3)
  steer(tab, ["C4", "C5", "C6", "C7"])
  tab.click(team(2))
  wait(1s)

  // Of two horses' 36 rolls, 18 go one stretch, 14 go two and 1 goes three.
  tips = ["C4", "C5", "C6", "C7"].map(name => tip_of(tab, name))
  expect tips[0].ends_with("here 50% of the time. Drill for 1 coin.")
  expect tips[1].ends_with("here 39% of the time. Drill for 1 coin.")
  expect tips[2].ends_with("here 3% of the time. Drill for 1 coin.")
  expect tips[3].ends_with("stopping. Drill for 2 coins.")
  tagged = ["C4", "C5", "C6", "C7"].map(name => color_on(tab, name, 0.0, -44.0) == "#ffc94d")
  expect tagged == [true, true, true, false]
}

test "a card is painted by its thickness, and the backs around it by the guess at theirs" {
  tab = open_river(7)
  for name in ["B1", "B12"] { tab.click(card(name)) }
  wait(2s)

  // These cards are 23 and 6 thick, which are the two ends of the scale.
  expect color_on(tab, "B1", 28.0, -20.0) == "#ffffff"
    and color_on(tab, "B12", 28.0, -20.0) == "#342854"
  greens = ["A1", "F6", "A12"].map(
    name => color_on(tab, name, 26.0, -20.0)[3..5].parse_digits(16) else panic("not a color")
  )
  expect greens[0] > greens[1] > greens[2]
}

test "a card can be drilled though its neighbor's tip lies over it" {
  tab = open_river(7)
  tab.hover(card("C2"))
  wait(1s)
  expect tab.bounding_box(role(:tooltip)).overlaps(tab.bounding_box(card("D2")))
  tab.point_at(card("D2"), 40.0, 35.0)
  tab.pointer_down()
  tab.pointer_up()
  expect text_of(tab, ".news") == "The drill shows that D2 is 13 thick."
}

test "no kind of tip stands between the pointer and the page" {
  tab = open_river(7)
  tab.resize(900, 900)
  tab.hover(each(card("C6"), card("F6"), team_line(3, :risk), team_line(3, :in_time)))
  wait(1s)

  // This step fails if the pointer would land on anything but what it's aimed at.
  tip = tab.bounding_box(role(:tooltip))
  (x, y) = (tip.x + tip.width / 2.0, tip.y + tip.height - 5.0)
  below = if y > tab.bounding_box(css(".dock")).y { css(".dock") } else { css(".board") }
  corner = tab.bounding_box(below)
  expect tab.point_at(below, x - corner.x, y - corner.y) succeeds
}
