// Plays in the windows that are left when a browser is zoomed far in.
import test_tabs { BrowserTab, css, wait }
import ./rules/river
import ./visits { card, haul, is_in_view, open_in_window, scroll_to, steer, text_of }

with test_tabs

// This far down the window is just under where the top bar may float.
const below_top_bar = 40.0

test "zoomed far in, each card can be seen and picked, and a haul and a deal made" {
  set_time_limit(120s)
  (width, height) = each((455, 217), (480, 237), (320, 256), (533, 300), (320, 200))
  tab = open_in_window(width, height)
  tab.click("Steer")
  for spot in river.spots {
    if spot.lane == 0 { scroll_to(tab, spot.name(), below_top_bar) }
    expect is_in_view(tab, spot.name(), height)
    tab.click(card(spot.name()))
    expect text_of(tab, ".news") == "The route now goes by {spot.name()}."
  }

  for target in ["Clear flags", "Drill", card("C1")] { tab.click(target) }
  expect tab.name_of(card("C1")).starts_with("C1: 19 thick")
    and text_of(tab, ".purse") == "11 coins"
  tab.click(css("#haul"))
  wait(4s)
  expect tab.name_of(card("C3")).contains("under the sledge") and is_in_view(tab, "C3", height)

  tab.click("New crossing")
  tab.type("River number", "9")
  tab.click("Deal the river")
  expect text_of(tab, ".crossing") == "Church bell, river 9"
}

// These are the tightest windows for each layout: with the controls under the river, over it and
// beside it.
fn open_in_each_size() -> (BrowserTab, Int) {
  (width, height) =
    each((320, 200), (539, 200), (539, 359), (320, 360), (539, 360), (540, 200), (1400, 200))
  (open_in_window(width, height), height)
}

// The wheel and the arrow keys each have to be able to show a whole card.
fn expect_every_stretch_in_reach(tab: BrowserTab, height: Int) {
  for stretch in 1..=12 {
    scroll_to(tab, "A{stretch}", below_top_bar)
    expect is_in_view(tab, "A{stretch}", height) and is_in_view(tab, "F{stretch}", height)
  }

  tab.focus(card("A1"))
  for (key, stretches) in [
    ("down", [2, 3, 4, 5, 6, 7, 8, 9, 10, 11, 12]),
    ("up", [11, 10, 9, 8, 7, 6, 5, 4, 3, 2, 1]),
  ] {
    for stretch in stretches {
      tab.press(key)
      expect tab.is_focused(card("A{stretch}")) and is_in_view(tab, "A{stretch}", height)
    }
  }
}

// Hovering fails if the pointer would land on something else.
fn expect_in_reach(tab: BrowserTab, targets: [Text], height: Int) {
  for target in targets {
    tab.hover(target)
    middle = tab.bounding_box(target).y + tab.bounding_box(target).height / 2.0
    expect 0.0 < middle < F64(height)
  }

  expect not tab.overflows_horizontally(css("html, .floating, .verdict, dialog, .data-table"))
}

test "in any small window, the sledge, the cards and the controls can all be brought into sight" {
  set_time_limit(120s)
  (tab, height) = open_in_each_size()

  // A day of creaks and the hint for planks make the controls their tallest.
  steer(tab, ["D1", "D2", "D3"])
  tab.click("Planks")
  haul(tab, 3)
  expect is_in_view(tab, "D3", height)
  expect_every_stretch_in_reach(tab, height)
  expect_in_reach(tab, ["Mute", css("#team-5"), "Drill", "Planks", css("#haul")], height)

  haul(tab, 5)
  expect_every_stretch_in_reach(tab, height)
  expect_in_reach(
    tab,
    ["Cross another river", "Share this river", css("tbody tr:last-child")],
    height,
  )
}

test "in any small window, each dialog can be used by scrolling up and down" {
  set_time_limit(120s)
  (tab, height) = open_in_each_size()
  tab.click(card("C1"))
  tab.click("How to play")
  tab.click(css("summary"))
  expect_in_reach(tab, ["To the river"], height)
  tab.click("To the river")

  tab.click("New crossing")
  expect_in_reach(tab, ["Chapel bell", "Great bell", "River number", "Deal the river"], height)
  tab.click("Cancel")

  tab.visit("/?river=9")
  expect_in_reach(tab, ["Keep hauling", "Give it up"], height)
}

test "where the controls have to scroll, the news keeps all of its lines" {
  tab = open_in_window(320, 700)
  whole = tab.bounding_box(css(".news")).height
  tab.resize(320, 360)
  expect tab.bounding_box(css(".news")).height >= whole
}
