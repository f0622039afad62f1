// Plays with a finger, which is held on a card to see its tip.
import test_tabs { BrowserTab, css, open_blank_tab, role, wait }
import ./visits { card, is_on_screen, text_of }

with test_tabs

fn open_on_phone(width: Int = 390, height: Int = 750) -> BrowserTab {
  tab = open_blank_tab()
  tab.add_touch_screen()
  tab.set_reduced_motion(true)
  tab.resize(width, height)
  tab.visit("/?river=7")
  tab.set_frame_rate(2)
  tab
}

fn hold(tab: BrowserTab, name: Str, time: Duration = 1s) {
  tab.finger_down(card(name), 15.0, 15.0)
  wait(time)
  tab.finger_up()
}

fn tip(tab: BrowserTab) -> Text { tab.texts(role(:tooltip)).join(" | ") }

// Whether the tip is wholly inside the window, and clear of its card.
fn is_tip_clear(tab: BrowserTab, name: Str, width: Int = 390, height: Int = 750) -> Bool {
  place = tab.bounding_box(role(:tooltip))
  0.0 <= place.x <= F64(width) - place.width
    and is_on_screen(place, height)
    and not place.overlaps(tab.bounding_box(card(name)))
}

test "holding a card shows its tip and doesn't drill it, and a tap still does" {
  tab = open_on_phone()
  hold(tab, "C2")
  expect tab.name_of(card("C2")).starts_with("C2: face down")
    and text_of(tab, ".purse") == "12 coins"
  expect tip(tab)
    == "C2 holds 3 horses: 86% passing, 72% stopping. The dice stop you here 46% of the time. Drill for 1 coin."
  tab.tap(card("C2"))
  expect tab.name_of(card("C2")).starts_with("C2: 18 thick")
    and text_of(tab, ".purse") == "11 coins"
  expect tip(tab) == ""
}

test "holding a card neither lays planks, nor takes them up, nor plants a flag" {
  tab = open_on_phone()
  tab.tap("Planks")
  hold(tab, "C2")
  expect tip(tab).contains("With planks, for 2 coins: 97% passing, 91% stopping.")
  expect not tab.name_of(card("C2")).contains("planked")
  tab.tap(card("C2"))
  hold(tab, "C2")
  expect tip(tab).contains("Take up its planks for 2 coins back.")
  expect tab.name_of(card("C2")).contains("planked") and text_of(tab, ".purse") == "10 coins"

  tab.tap("Steer")
  for name in ["A1", "F1"] {
    hold(tab, name)
    expect tip(tab).starts_with("{name} holds") and is_tip_clear(tab, name)
    expect not tab.name_of(card(name)).contains("flagged")
  }
}
