// Helpers for the page's tests, most of which play river 7. These are its cards, and each day's
// dice. A team rolls the first few of those.
//
//        1  2  3  4  5  6  7  8  9 10 11 12      Day 1: 5 2 6 6 6
//     A 22 18 17 19 19 15 11 12 15 13 10 10      Day 2: 5 4 4 2 4
//     B 23 21 20 20 20 17 15 15 16 14  8  6      Day 3: 5 2 3 4 3
//     C 19 18 19 20 21 19 18 18 18 15 11  9      Day 4: 6 4 3 5 6
//     D 12 13 16 19 22 21 18 18 19 17 14 14      Day 5: 6 3 3 5 5
//     E  9 13 16 18 20 18 16 17 19 17 15 16      Day 6: 4 4 1 6 3
//     F 11 18 21 19 16 14 14 17 19 16 13 15
import test_tabs { BoundingBox, BrowserTab, css, open_tab, wait }
import ./rules/deal { RiverNumber }
import ./rules/river
import ./rules/samples { at }
import ./rules/team { Bell }

pub fn open_river(number: RiverNumber, bell: Bell = :church) -> BrowserTab {
  tab = open_tab("/?river={number}&bell={bell.name}")
  tab.set_frame_rate(2)
  tab
}

// Opens river 7 in a window of this size, with a picture that settles at once.
pub fn open_in_window(width: Int, height: Int) -> BrowserTab {
  tab = open_river(7)
  tab.set_reduced_motion(true)
  tab.set_frame_rate(1)
  tab.resize(width, height)
  tab
}

pub fn card(name: Str) -> Text { css("#card-{at(name).index()}") }

// The tip that a card would show, or "" if it has none.
pub fn tip_of(tab: BrowserTab, name: Str) -> Text { tab.attribute(card(name), "data-tip") else "" }

pub fn text_of(tab: BrowserTab, selector: Str) -> Text { tab.texts(css(selector)).join(" | ") }

// The canvas's color, this far from the middle of a card's button in the wide layout's units.
pub fn color_on(tab: BrowserTab, name: Str, right: F64, down: F64) -> Text {
  (board, cell) = (tab.bounding_box(css(".board")), tab.bounding_box(card(name)))
  scale = board.width / 1280.0
  x = cell.x - board.x + cell.width / 2.0 + right * scale
  y = cell.y - board.y + cell.height / 2.0 + down * scale
  color = tab.color_at(css(".board canvas"), x, y)
  "#{color.r.hex(2)}{color.g.hex(2)}{color.b.hex(2)}"
}

pub fn team(horses: Int) -> Text { css("#team-{horses}") }

// Under its name, a team's button has these lines, each with a label and a figure.
pub type TeamLine = load | risk | in_time

fn TeamLine.selector(self) -> Text { "span:nth-of-type({Int(self) + 1})" }

pub fn team_line(horses: Int, line: TeamLine) -> Text { css("#team-{horses} {line.selector()}") }

pub fn team_figure(tab: BrowserTab, horses: Int, line: TeamLine) -> Text {
  text_of(tab, "#team-{horses} {line.selector()} b")
}

// That line's figure for each team, or only for those whose figure has this tone, such as "good".
pub fn team_figures(tab: BrowserTab, line: TeamLine, tone: Str? = none) -> List<Text> {
  tab.texts(css(".team {line.selector()} b{tone.map(it => ".{it}") else ""}"))
}

// Turns the wheel until the card is this far down the window.
pub fn scroll_to(tab: BrowserTab, name: Str, top: F64) {
  tab.scroll_by(css("html"), 0.0, tab.bounding_box(card(name)).y - top)
}

pub fn is_on_screen(place: BoundingBox, height: Int) -> Bool {
  0.0 <= place.y <= F64(height) - place.height
}

// Whether all of a place is on the screen, and clear of whatever floats over the river.
pub fn is_clear(tab: BrowserTab, place: BoundingBox, height: Int) -> Bool {
  covers = tab.bounding_boxes(css("header, .floating, .verdict"))
  is_on_screen(place, height) and not covers.any(it => it.overlaps(place))
}

pub fn is_in_view(tab: BrowserTab, name: Str, height: Int) -> Bool {
  is_clear(tab, tab.bounding_box(card(name)), height)
}

// The lanes' letters along the route ahead.
pub fn route_shown(tab: BrowserTab) -> Text {
  on_route = river.spots.filter(spot => tab.count(css("#card-{spot.index()}.on-route")) == 1)
  on_route.map(spot => river.lane_letter(spot.lane)).join("")
}

// What "New crossing" says of the chapel, church and great bells.
pub fn tallies(tab: BrowserTab) -> Text {
  tab.click("New crossing")
  said = text_of(tab, "dialog .tally")
  tab.click("Cancel")
  said
}

pub fn deal_river(tab: BrowserTab, number: Int, bell: Str = "Church bell") {
  tab.click("New crossing")
  tab.click(bell)
  tab.type("River number", "{number}")
  tab.click("Deal the river")
}

// Hauls with this team, and waits until the sledge has come to rest.
pub fn haul(tab: BrowserTab, horses: Int) {
  tab.click(team(horses))
  tab.click(css("#haul"))
  wait(6s)
}

// Flags these cards, and goes back to drilling.
pub fn steer(tab: BrowserTab, names: [Str]) {
  tab.click("Steer")
  for name in names { tab.click(card(name)) }
  tab.click("Drill")
}

// Picks these cards with Planks, and goes back to drilling.
pub fn plank(tab: BrowserTab, names: [Str]) {
  tab.click("Planks")
  for name in names { tab.click(card(name)) }
  tab.click("Drill")
}

// Flags a way over river 7.
pub fn steer_to_deliver(tab: BrowserTab) {
  steer(tab, ["C1", "C2", "C3", "C4", "D5", "D6", "D7", "D8", "D9", "D10", "E11", "E12"])
}

// Crosses river 7 by that way, in five days.
pub fn deliver(tab: BrowserTab) {
  steer_to_deliver(tab)
  for horses in [3, 3, 3, 3, 2] { haul(tab, horses) }
}

// Saves a crossing of river 9 with one hole, which the tab misses, as it would if it were frozen.
pub fn play_elsewhere(tab: BrowserTab) {
  saved = `{"crossing":{"river":9,"bell":"church","moves":[{"drill":{"stretch":1,"lane":2}}]}}`
  tab.store(:local, "logbook", saved, is_heard: false)
}
