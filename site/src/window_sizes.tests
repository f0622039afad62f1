// Plays in windows of every size, from a desktop's to what's left when a browser is zoomed far in.
import test_tabs { BoundingBox, BrowserTab, css, wait }
import ./rules/river
import ./visits {
  card, haul, is_clear, is_in_view, is_on_screen, open_in_window, open_river, scroll_to, steer,
  team_figure, text_of,
}

with test_tabs

// Tells the layouts of layouts.css apart by where the dock is, as the page opens.
fn layout_shown(tab: BrowserTab) -> Text {
  (board, dock) = (tab.bounding_box(css(".board")), tab.bounding_box(css(".dock")))
  if dock.x >= board.x + board.width - 1.0 { return "sideways" }
  if board.width > board.height { return "wide" }
  if dock.y < board.y + board.height { "phone" } else { "zoomed" }
}

test "each window has the layout that layouts.css gives it, and the picture agrees" {
  set_time_limit(120s)
  (height, layouts) = each(
    (359, "zoomed sideways sideways sideways sideways sideways"),
    (360, "phone sideways sideways sideways sideways sideways"),
    (500, "phone sideways sideways sideways sideways sideways"),
    (501, "phone phone phone sideways sideways wide"),
    (600, "phone phone phone sideways sideways wide"),
    (601, "phone phone phone wide wide wide"),
  )
  tab = open_in_window(539, height)
  var shown = List<Text>()
  for width in [539, 540, 720, 721, 1000, 1001] {
    tab.resize(width, height)
    tab.reload()
    shown.push(layout_shown(tab))

    // The sheet hides the controls' headings just when it takes the picture to be upright.
    is_upright = tab.bounding_box(card("A12")).y > tab.bounding_box(card("A1")).y
    expect is_upright == (shown.last() != "wide")
    expect is_upright != tab.is_visible(css("#teams-title"))
  }

  expect shown.join(" ") == layouts
}

test "on a phone the river is crossed downward, and fits the screen" {
  tab = open_river(7)
  expect tab.bounding_box(card("A12")).x > tab.bounding_box(card("A1")).x
  tab.resize(390, 800)
  wait(1s)
  (first, last) = (tab.bounding_box(card("A1")), tab.bounding_box(card("A12")))
  expect last.x == first.x and last.y > first.y and first.height >= 44.0
  expect not tab.overflows_horizontally(css("html"))
}

test "on a phone, the sledge and the next cards stay clear of the controls" {
  tab = open_river(7)
  tab.set_reduced_motion(true)
  tab.resize(390, 700)
  steer(tab, ["C3", "D6"])
  for _ in 0..2 { haul(tab, 3) }
  expect tab.name_of(card("D6")).contains("under the sledge")
  third_ahead = tab.bounding_box(card("D9"))
  expect tab.bounding_box(card("D6")).y > tab.bounding_box(css(".purse")).y >= 0.0
  expect third_ahead.y + third_ahead.height < tab.bounding_box(css(".dock")).y
}

test "on a phone that's held sideways, the sledge can be seen" {
  tab = open_river(7)
  tab.set_reduced_motion(true)
  tab.resize(667, 375)
  haul(tab, 3)
  expect tab.name_of(card("C3")).contains("under the sledge") and is_in_view(tab, "C3", 375)
}

// The lookout marks how far down the picture the sledge is, on the bank too.
fn are_sledge_and_haul_in_view(tab: BrowserTab, height: Int) -> Bool {
  (cell, button) = (tab.bounding_box(card("A1")), tab.bounding_box(css("#haul")))
  top = tab.bounding_box(css("#lookout")).y - cell.height / 2.0
  is_clear(tab, BoundingBox { ..cell, y: top }, height) and is_on_screen(button, height)
}

test "on a larger phone that's held sideways, a haul can be watched from the Haul button" {
  (width, height) = each((844, 390), (932, 430))
  tab = open_river(7)
  tab.set_reduced_motion(true)
  tab.resize(width, height)
  tab.click(css("#haul"))
  always(() => are_sledge_and_haul_in_view(tab, height), () => wait(4s))
  expect tab.name_of(card("C3")).contains("under the sledge") and is_in_view(tab, "C3", height)
}

// The sizes lie on both sides of each one at which the page's layout changes. Lane A is the
// furthest from the controls, and the player has scrolled away to look at the last stretch.
test "whatever the window's size, the sledge and Haul are in view together all through a haul" {
  set_time_limit(120s)
  width = each(540, 720, 721, 1000, 1001, 1920)
  tab = open_river(7)
  tab.set_reduced_motion(true)
  tab.set_frame_rate(1)
  steer(tab, ["A1", "A2", "A3"])
  morning = tab.stored(:local, "logbook")
  for height in [320, 500, 501, 600, 601, 700] {
    tab.store(:local, "logbook", morning)
    tab.resize(width, height)
    tab.hover(card("F12"))
    tab.click(css("#haul"))
    always(() => are_sledge_and_haul_in_view(tab, height), () => wait(3500ms))
    expect tab.name_of(card("A3")).contains("under the sledge")
  }
}

test "the sledge stays in view when a phone is turned" {
  tab = open_river(7)
  tab.set_reduced_motion(true)
  for _ in 0..2 { haul(tab, 3) }
  for (width, height) in [(390, 844), (844, 390), (390, 844), (667, 375)] {
    tab.resize(width, height)
    wait(1s)
    expect are_sledge_and_haul_in_view(tab, height)
  }
}

test "on any shape of screen, the sledge and the next card are in view, and so is where it sinks" {
  set_time_limit(120s)
  (width, height) = each(
    (320, 568),
    (390, 420),
    (568, 320),
    (640, 400),
    (720, 500),
    (720, 501),
    (844, 390),
    (1024, 768),
  )
  tab = open_river(7)
  tab.set_reduced_motion(true)
  steer(tab, ["D1", "D2", "D3"])
  tab.resize(width, height)
  haul(tab, 3)
  expect is_in_view(tab, "D3", height) and is_in_view(tab, "D4", height)
  button = tab.bounding_box(css("#haul"))
  expect button.y + button.height <= F64(height) and not tab.overflows_horizontally(css("html"))

  haul(tab, 5)
  expect tab.is_visible("The river takes the bell") and is_in_view(tab, "D3", height)
  expect not tab.overflows_horizontally(css("html, .data-table"))
}

test "on a small laptop and a sideways phone, a team's figures have room beside their labels" {
  (width, height) = each((1366, 650), (667, 375))
  tab = open_river(7)
  tab.resize(width, height)
  expect team_figure(tab, 5, :in_time) == ">99%"
  expect not tab.overflows_horizontally(css(".team span"))
}

test "at every size, each figure in the controls stands clear of its label, and nothing spills" {
  set_time_limit(120s)
  tab = open_river(7)
  tab.click(card("F1"))
  steer(tab, ["F1"])

  // These are the widest that the figures get.
  expect text_of(tab, "#team-5 b") == "16 | 100% | >99%"
  for width in [320, 340, 360, 390, 540, 600, 667, 720, 721, 844, 1000, 1001, 1100, 1366, 1920] {
    for height in [375, 650, 900] {
      tab.resize(width, height)
      figures = tab.bounding_boxes(css(".team b"))
      for i, label in tab.bounding_boxes(css(".team small")) {
        expect figures[i].x >= label.x + label.width + 3.0 or figures[i].y >= label.y + label.height
      }

      expect not tab.overflows_horizontally(
        css(".dock :is(section, p, button, strong, span, .segmented), header, header p, html")
      )
    }
  }
}

test "at every size, all three tools fit, and are in view with the sledge and Haul" {
  set_time_limit(120s)
  tab = open_river(7)
  tab.set_reduced_motion(true)
  tab.set_frame_rate(1)
  steer(tab, ["A1", "A2", "A3"])
  tab.click("Planks")
  morning = tab.stored(:local, "logbook")
  width = each(320, 390, 540, 721, 1001, 1280)
  for height in [420, 501, 601, 800] {
    tab.store(:local, "logbook", morning)
    tab.resize(width, height)
    tab.click(css("#haul"))
    wait(4s)
    expect are_sledge_and_haul_in_view(tab, height)
    expect not tab.overflows_horizontally(css(".segmented, .segmented button, .tools, html"))
    tools = tab.bounding_boxes(css(".segmented button"))
    expect tools.size == 3 and tools.all(it => is_on_screen(it, height) and it.width >= 32.0)
  }
}

// This far down the window is just under where the top bar may float.
const below_top_bar = 40.0

test "zoomed far in, each card can be seen and picked, and a haul and a deal made" {
  set_time_limit(120s)
  (width, height) = each((455, 217), (480, 237), (320, 256), (533, 300), (320, 200))
  tab = open_in_window(width, height)
  tab.click("Steer")
  for spot in river.spots {
    if spot.lane == 0 { scroll_to(tab, spot.name(), below_top_bar) }
    expect is_in_view(tab, spot.name(), height)
    tab.click(card(spot.name()))
    expect text_of(tab, ".news") == "The route now goes by {spot.name()}."
  }

  for target in ["Clear flags", "Drill", card("C1")] { tab.click(target) }
  expect tab.name_of(card("C1")).starts_with("C1: 19 thick")
    and text_of(tab, ".purse") == "11 coins"
  tab.click(css("#haul"))
  wait(4s)
  expect tab.name_of(card("C3")).contains("under the sledge") and is_in_view(tab, "C3", height)

  tab.click("New crossing")
  tab.type("River number", "9")
  tab.click("Deal the river")
  expect text_of(tab, ".crossing") == "Church bell, river 9"
}

// These are the tightest windows for each layout: with the controls under the river, over it and
// beside it.
fn open_in_each_small_window() -> (BrowserTab, Int) {
  (width, height) =
    each((320, 200), (539, 200), (539, 359), (320, 360), (539, 360), (540, 200), (1400, 200))
  (open_in_window(width, height), height)
}

// The wheel and the arrow keys each have to be able to show a whole card.
fn expect_every_stretch_in_reach(tab: BrowserTab, height: Int) {
  for stretch in 1..=12 {
    scroll_to(tab, "A{stretch}", below_top_bar)
    expect is_in_view(tab, "A{stretch}", height) and is_in_view(tab, "F{stretch}", height)
  }

  tab.focus(card("A1"))
  for (key, stretches) in [
    ("down", [2, 3, 4, 5, 6, 7, 8, 9, 10, 11, 12]),
    ("up", [11, 10, 9, 8, 7, 6, 5, 4, 3, 2, 1]),
  ] {
    for stretch in stretches {
      tab.press(key)
      expect tab.is_focused(card("A{stretch}")) and is_in_view(tab, "A{stretch}", height)
    }
  }
}

// Hovering fails if the pointer would land on something else.
fn expect_in_reach(tab: BrowserTab, targets: [Text], height: Int) {
  for target in targets {
    tab.hover(target)
    middle = tab.bounding_box(target).y + tab.bounding_box(target).height / 2.0
    expect 0.0 < middle < F64(height)
  }

  expect not tab.overflows_horizontally(css("html, .floating, .verdict, dialog, .data-table"))
}

test "in any small window, the sledge, the cards and the controls can all be brought into sight" {
  set_time_limit(120s)
  (tab, height) = open_in_each_small_window()

  // A day of creaks and the hint for planks make the controls their tallest.
  steer(tab, ["D1", "D2", "D3"])
  tab.click("Planks")
  haul(tab, 3)
  expect is_in_view(tab, "D3", height)
  expect_every_stretch_in_reach(tab, height)
  expect_in_reach(tab, ["Mute", css("#team-5"), "Drill", "Planks", css("#haul")], height)

  haul(tab, 5)
  expect_every_stretch_in_reach(tab, height)
  expect_in_reach(
    tab,
    ["Cross another river", "Share this river", css("tbody tr:last-child")],
    height,
  )
}

test "in any small window, each dialog can be used by scrolling up and down" {
  set_time_limit(120s)
  (tab, height) = open_in_each_small_window()
  tab.click(card("C1"))
  tab.click("How to play")
  tab.click(css("summary"))
  expect_in_reach(tab, ["To the river"], height)
  tab.click("To the river")

  tab.click("New crossing")
  expect_in_reach(tab, ["Chapel bell", "Great bell", "River number", "Deal the river"], height)
  tab.click("Cancel")

  tab.visit("/?river=9")
  expect_in_reach(tab, ["Keep hauling", "Give it up"], height)
}

test "where the controls have to scroll, the news keeps all of its lines" {
  tab = open_in_window(320, 700)
  whole = tab.bounding_box(css(".news")).height
  tab.resize(320, 360)
  expect tab.bounding_box(css(".news")).height >= whole
}
