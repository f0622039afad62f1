// Plays in the windows that are left when a browser is zoomed far in.
import test_tabs { BrowserTab, css, wait }
import ./rules/river
import ./visits { card, is_in_view, open_river, text_of }

with test_tabs

fn open_in(width: Int, height: Int) -> BrowserTab {
  tab = open_river(7)
  tab.set_reduced_motion(true)
  tab.set_frame_rate(1)
  tab.resize(width, height)
  tab
}

// Turns the wheel until the card is just under where the top bar may float.
fn scroll_to(tab: BrowserTab, name: Str) {
  tab.scroll_by(css("html"), 0.0, tab.bounding_box(card(name)).y - 40.0)
}

test "zoomed far in, each card can be seen and picked, and a haul and a deal made" {
  set_time_limit(120s)
  (width, height) = each((455, 217), (480, 237), (320, 256), (533, 300), (320, 200))
  tab = open_in(width, height)
  tab.click("Steer")
  for spot in river.spots {
    if spot.lane == 0 { scroll_to(tab, spot.name()) }
    expect is_in_view(tab, spot.name(), height)
    tab.click(card(spot.name()))
    expect text_of(tab, ".news") == "The route now goes by {spot.name()}."
  }

  for target in ["Clear flags", "Drill", card("C1")] { tab.click(target) }
  expect tab.name_of(card("C1")).starts_with("C1: 19 thick")
    and text_of(tab, ".purse") == "11 coins"
  tab.click(css("#haul"))
  wait(4s)
  expect tab.name_of(card("C3")).contains("under the sledge") and is_in_view(tab, "C3", height)

  tab.click("New crossing")
  tab.type("River number", "9")
  tab.click("Deal the river")
  expect text_of(tab, ".crossing") == "Church bell, river 9"
}
