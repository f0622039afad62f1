// Plays with a finger, which is held on a card to see its tip.
import test_tabs { BrowserTab, css, open_blank_tab, role, wait }
import ../visits { card, haul, is_on_screen, plank, scroll_to, steer, text_of, tip_of }

with test_tabs

fn open_with_touch_screen(width: Int = 390, height: Int = 750) -> BrowserTab {
  tab = open_blank_tab()
  tab.add_touch_screen()
  tab.set_reduced_motion(true)
  tab.resize(width, height)
  tab.visit("/?river=7")
  tab.set_frame_rate(2)
  tab
}

fn hold(tab: BrowserTab, name: Str, time: Duration = 1s) {
  tab.finger_down(card(name), 15.0, 15.0)
  wait(time)
  tab.finger_up()
}

fn tip_shown(tab: BrowserTab) -> Text { tab.texts(role(:tooltip)).join(" | ") }

// Whether the tip is wholly inside the window, and clear of its card.
fn is_tip_clear(tab: BrowserTab, name: Str, width: Int = 390, height: Int = 750) -> Bool {
  place = tab.bounding_box(role(:tooltip))
  0.0 <= place.x <= F64(width) - place.width
    and is_on_screen(place, height)
    and not place.overlaps(tab.bounding_box(card(name)))
}

test "holding a card shows its tip and doesn't drill it, and a tap still does" {
  tab = open_with_touch_screen()
  hold(tab, "C2")
  expect tab.name_of(card("C2")).starts_with("C2: face down")
    and text_of(tab, ".purse") == "12 coins"
  expect tip_shown(tab)
    == "C2 holds 3 horses: 86% passing, 72% stopping. The dice stop you here 46% of the time. Drill for 1 coin."
  tab.tap(card("C2"))
  expect tab.name_of(card("C2")).starts_with("C2: 18 thick")
    and text_of(tab, ".purse") == "11 coins"
  expect tip_shown(tab) == ""
}

test "holding a card neither lays planks, nor takes them up, nor plants a flag" {
  tab = open_with_touch_screen()
  tab.tap("Planks")
  hold(tab, "C2")
  expect tip_shown(tab).contains("With planks, for 2 coins: 97% passing, 91% stopping.")
  expect not tab.name_of(card("C2")).contains("planked")
  tab.tap(card("C2"))
  hold(tab, "C2")
  expect tip_shown(tab).contains("Take up its planks for 2 coins back.")
  expect tab.name_of(card("C2")).contains("planked") and text_of(tab, ".purse") == "10 coins"

  tab.tap("Steer")
  for name in ["A1", "F1"] {
    hold(tab, name)
    expect tip_shown(tab).starts_with("{name} holds") and is_tip_clear(tab, name)
    expect not tab.name_of(card(name)).contains("flagged")
  }
}

// These are the sledge's own card, a drilled one, a planked one, a flagged one, a far one, and one
// that's out of reach and has no tip.
const kinds_of_card: List<Text> = ["C3", "C4", "D4", "B5", "F12", "A1"]

test "with any tool, a finger gets the mouse's tip for any card, and the game is left as it was" {
  set_time_limit(120s)
  tab = open_with_touch_screen()
  haul(tab, 3)
  tab.tap(card("C4"))
  plank(tab, ["D4"])
  steer(tab, ["B5"])
  tab.tap(each("Drill", "Steer", "Planks"))
  before = (tab.stored(:local, "logbook"), text_of(tab, ".news"))
  for name in kinds_of_card {
    scroll_to(tab, name, 200.0)
    hold(tab, name, 550ms)
    expect tip_shown(tab) == tip_of(tab, name)
    expect (tab.stored(:local, "logbook"), text_of(tab, ".news")) == before
  }
}

test "the longest tip is whole and clear of its card, wherever that is in any window" {
  set_time_limit(120s)
  (width, height) = each((390, 750), (320, 200), (539, 200), (667, 375), (1280, 800))
  tab = open_with_touch_screen(width, height)
  tab.click("Planks")
  for name in ["A2", "C2", "F2"] {
    for top in [40.0, (F64(height) - tab.bounding_box(card(name)).height) / 2.0] {
      scroll_to(tab, name, top)
      hold(tab, name)
      expect tip_shown(tab).contains("With planks") and is_tip_clear(tab, name, width, height)
    }
  }
}

test "a tip stays until the next touch, wherever that is" {
  tab = open_with_touch_screen()
  hold(tab, "C2")
  wait(20s)
  expect tip_shown(tab).starts_with("C2 holds")
  tab.finger_down(each(css("h1"), card("F5"), css("#haul")), 5.0, 5.0)
  expect tip_shown(tab) == ""
}

test "a slow tap, a slow click and a key all still pick, even after a hold" {
  tab = open_with_touch_screen()
  hold(tab, "C2")
  tab.press_in(card("A1"), "enter")
  expect text_of(tab, ".purse") == "11 coins" and not tip_shown(tab).starts_with("C2")
  hold(tab, "B1", 400ms)
  wait(1s)
  expect text_of(tab, ".purse") == "10 coins" and not tip_shown(tab).starts_with("B1")

  hold(tab, "C2")
  tab.hover(card("F1"))
  tab.pointer_down()
  wait(1s)
  tab.pointer_up()
  expect text_of(tab, ".purse") == "9 coins"
}

test "a swipe only scrolls, however long it lasts" {
  tab = open_with_touch_screen()
  top = tab.bounding_box(card("A1")).y
  tab.finger_down(card("C4"), 15.0, 15.0)
  tab.finger_move(card("C4"), 15.0, -100.0)
  wait(1s)
  tab.finger_up()
  expect tab.bounding_box(card("A1")).y < top
  expect tip_shown(tab) == "" and text_of(tab, ".purse") == "12 coins"
}

test "a hold picks nothing though a haul ends, a key is pressed or another finger taps meanwhile" {
  tab = open_with_touch_screen()
  tab.tap(css("#haul"))
  tab.finger_down(card("C4"), 15.0, 15.0)
  wait(6s)
  if each(true, false) {
    tab.press("2")
  } else {
    tab.finger_down(css(".purse"), 5.0, 5.0, finger: 2)
    tab.finger_up(finger: 2)
  }

  tab.finger_up()
  expect text_of(tab, ".gauges p") == "Day 2 of 6 | 12 coins"
}

test "How to play explains holding a card" {
  tab = open_with_touch_screen()
  tab.tap("How to play")
  expect tab.has_text(css("dialog"), "hold a finger on it for half a second. Holding picks nothing")
}
