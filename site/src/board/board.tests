// Reads back the words and figures that are painted on the canvas. River 7 is in visits.tests.
import test_tabs { BrowserTab, css, wait }
import ../picture/reader { Nobody, Reader }
import ../rules/river
import ../visits { card, color_on, deliver, haul, open_river, plank, steer, team }

with test_tabs, Reader = Nobody {}

// Some words, and where they lie among the cards' buttons. The grid goes on past the river's edges.
data Figure { text: Text, stretch: Int, lane: Int }

// All that's written in the latest frame, once the picture has settled.
fn figures(tab: BrowserTab) -> List<Figure> {
  wait(4s)
  (board, first) = (tab.bounding_box(css("canvas")), tab.bounding_box(card("A1")))
  latest = Reader.see.calls.last() else panic("nothing was painted")
  latest.args.frame.map(it => {
    column = ((board.x + it.x - first.x) / first.width).floor().to_int_clamped(-9, 99)
    row = ((board.y + it.y - first.y) / first.height).floor().to_int_clamped(-9, 99)
    (stretch, lane) = if board.width > board.height { (column, row) } else { (row, column) }
    Figure { text: it.text, stretch, lane }
  })
}

// Whether it's the number beside its own stretch, or the letter before its own lane.
fn Figure.is_grid_name(self) -> Bool {
  (@lane == -1 and @text == "{@stretch + 1}") or (@stretch == -1 and @text == @letter())
}

fn Figure.letter(self) -> Text {
  river.Lane.of(@lane).map(lane => river.lane_letter(lane)) else "-"
}

fn Figure.placed(self) -> Text { "{@letter()}{@stretch + 1}: {@text}" }

fn Figure.is_guess(self) -> Bool { @text.ends_with("?") }

// All but the grid's names and the ferryman's guesses, in the order that it's painted.
fn facts(tab: BrowserTab) -> List<Text> {
  figures(tab).filter(it => not it.is_grid_name() and not it.is_guess()).map(it => it.placed())
}

// Opens river 7 on a desktop, or upright on a phone.
fn open_on_desktop_or_phone(is_phone: Bool) -> BrowserTab {
  tab = open_river(7)
  if is_phone { tab.resize(390, 800) }
  tab
}

test "a new river has only its grid's names, and the odds of the first roll" {
  tab = open_river(7)
  tab.click(team(2))
  expect figures(tab).count(it => it.is_grid_name()) == 12 + 6
  expect not figures(tab).any(it => it.is_guess())

  // Of two horses' 36 rolls, 3 go nowhere, 18 go one stretch, 14 go two and 1 goes three.
  expect facts(tab) == ["C-1: stuck 8%", "C1: stop 50%", "C2: stop 39%", "C3: stop 3%"]
}

test "on a phone, the same odds are painted down the river" {
  tab = open_on_desktop_or_phone(true)
  tab.click(team(2))
  expect figures(tab).count(it => it.is_grid_name()) == 12 + 6
  expect facts(tab) == ["D-2: stuck 8%", "C1: 50%", "C2: 39%", "C3: 3%"]
}

test "a drilled card is painted with its thickness, and what it's good for with the chosen team" {
  tab = open_on_desktop_or_phone(each(false, true))
  for name in ["C1", "D1", "E1", "B12"] { tab.click(card(name)) }
  expect facts(tab).filter(it => not it.contains("%")) == [
    "C1: 19", "C1: holds", "D1: 12", "D1: don’t stop", "E1: 9", "E1: breaks", "B12: 6",
    "B12: breaks",
  ]

  tab.click(team(1))
  expect facts(tab).filter(it => not it.contains("%")) == [
    "C1: 19", "C1: holds", "D1: 12", "D1: holds", "E1: 9", "E1: don’t stop", "B12: 6",
    "B12: breaks",
  ]
}

test "the guesses that are painted are those that a screen reader is told" {
  tab = open_river(7)
  for name in ["C2", "B12"] { tab.click(card(name)) }
  var told = List<Text>()
  for spot in river.spots {
    (_, some(guess)) = tab.name_of(card(spot.name())).cut_text("perhaps ") else continue
    told.push("{spot.name()}: {guess.cut(' ').0}?")
  }

  expect told.has("C3: 18?")
  expect figures(tab).filter(it => it.is_guess()).map(it => it.placed()) == told
}

test "crossed cards are painted with their ranges, and the odds count from the sledge" {
  tab = open_river(7)
  steer(tab, ["C1", "D2", "D3", "D4", "D5", "D6"])
  haul(tab, 3)
  tab.click(team(2))

  // The sledge is on D3, and its two tags lie over the cards on either side.
  expect facts(tab) == [
    "C1: 15+",
    "D2: 12–14",
    "C3: stuck 8%",
    "D4: stop 50%",
    "D5: stop 39%",
    "D6: stop 3%",
    "E3: 15–16, strain 2",
  ]

  tab.click(card("D3"))
  expect facts(tab).last() == "E3: 16, strain 2"
}

test "the tag under a stuck sledge has all of the card's strain, though the team is lighter now" {
  // Three horses move on river 1, and then one rolls 2.
  tab = open_river(1, :chapel)
  haul(tab, 3)
  haul(tab, 1)
  expect facts(tab).filter(it => it.contains("strain")).map(it => it.cut_last(',').1)
    == [" strain 4"]
}

test "every roll that reaches the far bank is counted in the tag there" {
  set_time_limit(120s)
  tab = open_river(7)
  steer(tab, ["C1", "C4", "D5", "D10", "E11", "E12"])
  for _ in 0..4 { haul(tab, 3) }
  tab.click(team(2))
  odds = facts(tab).filter(it => it.contains("%"))
  expect odds == ["D11: stuck 8%", "E12: stop 50%", "E13: stop 42%"]
}

const river_7: List<Text> = [
  "22 18 17 19 19 15 11 12 15 13 10 10",
  "23 21 20 20 20 17 15 15 16 14 8 6",
  "19 18 19 20 21 19 18 18 18 15 11 9",
  "12 13 16 19 22 21 18 18 19 17 14 14",
  "9 13 16 18 20 18 16 17 19 17 15 16",
  "11 18 21 19 16 14 14 17 19 16 13 15",
]

// The numbers on the cards, a lane at a time.
fn faces(all: [Figure]) -> List<Text> {
  numbers = all.filter(it => it.text.to_int() is not none and not it.is_grid_name())
  in_order = numbers.sorted_by(it => it.stretch)
  List.filled_by(6, lane => in_order.filter(it => it.lane == lane).map(it => it.text).join(" "))
}

fn bands(all: [Figure]) -> Text {
  all.filter(it => it.text.contains(" ")).map(it => it.placed()).join(", ")
}

test "at the end, each card is painted with its thickness, and each crossed one with its margin" {
  set_time_limit(120s)
  tab = open_on_desktop_or_phone(each(false, true))
  deliver(tab)
  painted = figures(tab)
  expect faces(painted) == river_7

  expect bands(painted).replace(" to spare", "")
    == "C1: 7, C2: 6, C3: 5, C4: 8, D5: 10, D6: 7, D7: 6, D8: 4, D9: 7, D10: 5, E11: 1, E12: 6"
}

test "however a crossing ends, every card is painted with its own thickness" {
  set_time_limit(120s)
  tab = open_on_desktop_or_phone(each(false, true))
  tab.set_reduced_motion(true)
  steer(tab, ["C1", "D2", "D3", "C4", "C5", "C6"])

  // The ice breaks as a team is hitched, or on the way, or else the thaw comes.
  endings: List<List<Int>> = [[3, 5], [5], [1, 1, 1, 1, 1, 1]]
  for horses in endings[each(0..endings.size)] { haul(tab, horses) }
  expect tab.count(css(".verdict")) == 1
  expect faces(figures(tab)) == river_7
}

test "the card that broke is tagged with how much too heavy the load was" {
  tab = open_river(7)
  steer(tab, ["D1", "D2", "D3"])
  haul(tab, 3)
  haul(tab, 5)
  expect bands(figures(tab)) == "D1: 0 to spare, D2: 1 to spare, D3: 2 too heavy"
}

// The other tests read what the pen was told to write. This one sees that it leaves a mark.
test "a card's number is dark on thick ice, and light on thin" {
  tab = open_river(7)
  for name in ["B1", "B12"] { tab.click(card(name)) }
  wait(2s)
  for (name, ink) in [("B1", "#0c1a2e"), ("B12", "#f3f8fd")] {
    expect List.filled_by(30, x => color_on(tab, name, F64(x - 15), -6.0)).has(ink)
  }
}

test "the rope runs along the route, and a flag stands only on a flagged card" {
  tab = open_river(7)
  steer(tab, ["E4", "E5", "E6"])
  tab.click("Steer")
  tab.click(card("E5"))
  tab.hover("Steer")
  wait(2s)

  // The rope shows in the gap between two cards.
  expect ["E4", "A4", "C4"].map(name => color_on(tab, name, 40.0, 0.0) == "#ffc94d")
    == [true, false, false]
  expect ["E4", "E5", "E6"].map(name => color_on(tab, name, 30.0, -26.0) == "#f0443a")
    == [true, false, true]
}

test "a horse is painted for each one in the team" {
  tab = open_river(7)
  steer(tab, ["C3"])
  haul(tab, 3)
  coats = ["#8a4f2b", "#e9e0d2", "#4a332b", "#c27f3e", "#8f8f9b"]
  for horses in [1, 4] {
    tab.click(team(horses))
    wait(1s)

    // The horses partly hide one another, so it takes two lines down the card to see them all.
    backs =
      [22.0, 26.0].flat_map(x => List.filled_by(20, i => color_on(tab, "C3", x, F64(2 * i - 20))))
    expect coats.count(coat => backs.has(coat)) == horses
  }
}

// How many colors there are down the right of a card, clear of its words and its border.
fn shades_on(tab: BrowserTab, name: Str) -> Int {
  Set.of(List.filled_by(20, i => color_on(tab, name, 30.0, F64(2 * i - 20)))).size
}

test "a card that creaked is cracked, and one that was quiet isn't" {
  tab = open_river(7)
  tab.set_reduced_motion(true)
  steer(tab, ["C1", "D2", "D3"])
  haul(tab, 3)
  expect shades_on(tab, "C1") == 1 and shades_on(tab, "D2") > 1
}

test "taking planks from under the sledge cracks a card only if it's known to have come close" {
  tab = open_river(7)
  tab.set_reduced_motion(true)
  steer(tab, ["C1", "C2", "D3"])
  is_drilled = each(true, false)
  if is_drilled { tab.click(card("D3")) }
  plank(tab, ["D3"])
  haul(tab, 3)

  // Without planks, D3 has 2 to spare. A lighter team then pulls the sledge off it in silence.
  plank(tab, ["D3"])
  haul(tab, 2)
  expect (shades_on(tab, "D3") > 1) == is_drilled
}

test "cards that are out of reach are dimmed, and only a drilled card has a hole" {
  tab = open_river(7)
  tab.set_reduced_motion(true)
  tab.click(card("B1"))
  wait(1s)
  expect color_on(tab, "B1", 28.0, -20.0) == "#ffffff"
  expect ["B1", "A1"].map(name => color_on(tab, name, -26.5, -25.0) == "#0c1a2e") == [true, false]

  // This is 45% of white, over the water.
  steer(tab, ["C1"])
  haul(tab, 3)
  expect color_on(tab, "B1", 28.0, -20.0) == "#7a8696"
}

// The top plank is this color, between its edge and its grain.
fn has_timber(tab: BrowserTab, name: Str) -> Bool { color_on(tab, name, 17.0, -29.5) == "#d2a56d" }

test "planks are painted on their own cards, face up or down" {
  set_time_limit(120s)
  tab = open_river(7)
  tab.set_reduced_motion(true)
  steer(tab, ["C1", "C2", "C3"])
  tab.click(card("E1"))
  plank(tab, ["E1", "E2", "A3"])
  wait(1s)
  expect river.spots.map(spot => spot.name()).filter(name => has_timber(tab, name))
    == ["E1", "E2", "A3"]

  expect facts(tab).filter(it => not it.contains("%")) == ["E1: 9", "E1: don’t stop"]
}

test "planks that are taken up go from the picture, and others stay" {
  tab = open_river(7)
  tab.set_reduced_motion(true)
  tab.click(card("E1"))
  plank(tab, ["E1", "E2"])
  wait(1s)
  expect has_timber(tab, "E1")
  plank(tab, ["E1"])
  expect facts(tab).filter(it => not it.contains("%")) == ["E1: 9", "E1: breaks"]
  expect not has_timber(tab, "E1") and has_timber(tab, "E2")
}

test "planks under the sledge leave its tag as it was, and stay in the picture at the end" {
  set_time_limit(120s)
  tab = open_river(7)
  tab.set_reduced_motion(true)
  steer(tab, ["C1", "C2", "C3", "C4", "C5", "C6"])
  haul(tab, 3)
  plank(tab, ["C3"])
  expect facts(tab).last() == "D3: 17+, strain 2" and has_timber(tab, "C3")
  for horses in [3, 3, 3] { haul(tab, horses) }
  expect tab.count(css(".verdict")) == 1 and faces(figures(tab)) == river_7
  expect has_timber(tab, "C3") and not has_timber(tab, "C4")
}

test "where the sledge went through planks, they lie beside the open water" {
  tab = open_river(7)
  tab.set_reduced_motion(true)
  steer(tab, ["E1"])
  is_planked = each(true, false)
  if is_planked { plank(tab, ["E1"]) }
  haul(tab, 4)
  beside = List.filled_by(10, i => color_on(tab, "E1", F64(i - 29), 2.0))
  expect tab.is_visible("The river takes the bell") and beside.has("#d2a56d") == is_planked
}

// The cards that have a scrap of timber in their lower right corner.
fn framed(tab: BrowserTab) -> Text {
  wait(1s)
  names = river.spots[..42].map(spot => spot.name())
  names.filter(name => color_on(tab, name, 32.5, 30.5) == "#d2a56d").join(" ")
}

test "while Planks is chosen, the cards that can take them are framed, and those beyond are dimmed" {
  set_time_limit(120s)
  tab = open_river(7)
  tab.set_reduced_motion(true)
  steer(tab, ["F1", "F2", "F3"])
  plank(tab, ["F1"])
  haul(tab, 2)
  tab.click(card("B6"))
  wait(1s)
  (near, far) = (color_on(tab, "C4", 28.0, -15.0), color_on(tab, "B6", 28.0, -15.0))
  expect framed(tab) == ""

  // The sledge is on F1, which has planks already.
  tab.click("Planks")
  expect framed(tab) == "E2 F2 D3 E3 F3 C4 D4 E4 F4"
  expect color_on(tab, "C4", 28.0, -15.0) == near and color_on(tab, "B6", 28.0, -15.0) != far
  tab.click(css("#haul"))
  expect framed(tab) == ""
}

test "a card that the promised way over must cross is still a guess, of 14 or more" {
  tab = open_river(296)
  for name in ["B1", "C1", "D1", "E1", "F1"] { tab.click(card(name)) }
  painted = figures(tab).filter(it => it.stretch == 0 and it.lane == 0).map(it => it.text)
  expect any guess in 14..=24 { painted == ["{guess}?", "stop 16%"] }
}
