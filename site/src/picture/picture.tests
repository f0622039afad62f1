// Checks that each figure on the canvas can be read. River 7 is in visits.tests.
import json
import random
import test_tabs { BrowserTab, wait }
import ../advice/belief { Belief }
import ../advice/suggestion
import ../rules/chart { Fate }
import ../rules/logbook { Choices, Logbook }
import ../rules/river
import ../rules/team { Bell, Team }
import ../visits { card, haul, open_in_window, plank, steer }
import ./reader { Reader, Writing }

data Proofreader {}

Proofreader is Reader {
  fn is_proofreading(self) -> Bool { true }
  fn see(self, _frame: [Writing]) {}
}

with test_tabs, Reader = Proofreader {}

fn next_frame() -> List<Writing> {
  wait(1s)
  (Reader.see.calls.last() else panic("nothing was painted")).args.frame.list()
}

fn flaws(frame: [Writing]) -> List<Text> {
  frame.filter_map(it => it.flaw.map(flaw => "{it.text} is {flaw.name}"))
}

// Expects these figures to be painted, and those and all others to be whole.
fn expect_legible(figures: [Str]) {
  frame = next_frame()
  expect figures.filter(figure => not frame.any(it => it.text == figure)) == []
  expect flaws(frame) == []
}

test "the card that broke shows its thickness and its margin" {
  tab = open_in_window(each(1280, 390), 800)
  steer(tab, ["E1"])
  haul(tab, 3)
  expect_legible(["9", "3 too heavy"])

  // The other nines are C12 and the name of the ninth stretch.
  expect next_frame().count(it => it.text == "9") == 3
}

test "on a phone, the sledge's tags leave the range behind it clear" {
  tab = open_in_window(390, 800)
  haul(tab, 3)
  tab.click(visits.team(2))
  expect next_frame().count(it => it.text == "15+") == 2
  expect_legible(["15+", "stuck 8%", "17+, strain 2"])
}

test "on a phone, the stops' tags are clear of drilled cards' numbers" {
  tab = open_in_window(390, 800)
  for name in ["B1", "B2", "B3"] { tab.click(card(name)) }
  expect_legible(["16%", "46%", "33%", "23", "21", "20"])
}

test "planks leave a guess, a thickness and the longest range clear" {
  set_time_limit(120s)
  tab = open_in_window(each(1280, 390, 320), 800)
  steer(tab, ["E1", "E2", "E3"])
  tab.click(card("F1"))
  plank(tab, ["E1", "F1"])
  expect_legible(["11", "holds", "12?"])

  // The corners that offer planks keep clear of the longest band.
  tab.click(card("D1"))
  tab.click("Planks")
  expect_legible(["12", "don’t stop"])

  // Five horses weigh 11 on planks with the chapel bell, and D1 creaks under them.
  tab.visit("/?river=7&bell=chapel")
  tab.click("Give it up")
  steer(tab, ["D1", "D2", "D3"])
  plank(tab, ["D1", "D2", "D3"])
  haul(tab, 5)
  expect_legible(["11–13"])
}

// The reader can't see what lies over the canvas, so the ring has to be part of the picture.
test "the ring round the card that's pointed at or tabbed to goes under its tag" {
  tab = open_in_window(1280, 800)
  if each(true, false) { tab.hover(card("C2")) } else { tab.press_in(card("C1"), "right") }

  expect_legible(["stop 46%"])
  expect ["C2", "C1"].map(name => visits.color_on(tab, name, -39.0, 15.0) == "#ffffff")
    == [true, false]
}

// Each morning of a crossing, and then its end. The holes and flags are crowded round the sledge.
// Every third crossing is made with small teams, so that some are caught by the thaw.
fn positions(number: Int) -> List<Logbook> {
  var book = Logbook(number, Bell.all[number / 3 % 3]), rng = random.new(number)
  var found = List<Logbook>()
  while not book.crossing.game().chart.is_over() {
    morning = book.crossing.game().chart
    var near = river.spots.filter(spot => {
      morning.can_reach(spot) and -1 <= spot.stretch - morning.trail.size < 2
    })

    rng.shuffle(edit near)
    if planked_rivers.has(number) { lay_planks(edit book, near[0]) }
    for spot in near[..min(3, near.size)] { _ = book.record(copy book.crossing, :drill(spot)) }
    flags = near[..1].filter(spot => spot.stretch >= morning.trail.size)
    expect book.set_choices(copy book, Choices { horses: 1 + rng.below(5), flags })
    found.push(book)

    known = book.crossing.game().chart
    horses = Team(if number % 3 == 0 { 1 + rng.below(2) } else { 3 + rng.below(2) })
    route =
      suggestion.suggest(known, Belief(known), horses, if number % 2 == 0 { flags } else { [] })
    expect book.record(copy book.crossing, :haul(horses, route))
  }

  found + [book]
}

// One lot goes on a card that's about to be drilled, and one on the ferryman's next card.
fn lay_planks(edit book: Logbook, drilled: river.Spot) {
  known = book.crossing.game().chart
  route = suggestion.suggest(known, Belief(known), 3, [])
  for spot in [drilled, route.spot(min(known.trail.size, river.stretch_count - 1))] {
    _ = book.record(copy book.crossing, :plank(spot))
  }
}

const planked_rivers: List<Int> = [21, 22, 30, 33, 34, 35]
const rivers = List.filled_by(18, i => i + 1) + planked_rivers

// The last position of each of the crossings that have planks, or of each of the rest.
fn endings(has_planks: Bool) -> List<Logbook> {
  all = rivers.map(number => positions(number).last() else panic("it has an end"))
  all.filter(book => book.crossing.game().chart.planks.is_empty() != has_planks)
}

test "the crossings that are proofread end in each of the three ways" {
  fates = endings(each(false, true)).map(book => book.crossing.game().chart.fate)
  expect [Fate.delivered, Fate.sunk, Fate.thawed].all(fate => fates.has(fate))
}

test "on every day of many crossings, and at their ends, each figure can be read" {
  set_time_limit(120s)
  (width, height) = each((1280, 800), (390, 800))
  tab = open_in_window(width, height)
  var found = List<Text>()

  // Stet keeps a record of every pixel that a run reads, so each run has just six crossings.
  first = 6 * each(0..rivers.size / 6)
  for number in rivers[first..first + 6] {
    if planked_rivers.has(number) { tab.press("p") }
    for day, book in positions(number) {
      tab.store(:local, "logbook", json.encode(book))
      found.append(flaws(next_frame()).map(flaw => "river {number}, day {day + 1}: {flaw}"))
    }
  }

  expect found == []
}

// With reduced motion the picture is always of the same instant, so this one lets it run.
test "the ringing bell, the ripples and the drifting cards never reach a figure" {
  set_time_limit(120s)
  tab = open_in_window(each(1280, 390), 800)
  tab.set_reduced_motion(false)
  ends = endings(each(false, true))
  for fate in [Fate.delivered, Fate.sunk, Fate.thawed] {
    book = ends.first_where(it => it.crossing.game().chart.fate == fate) else panic("none ends so")
    tab.store(:local, "logbook", json.encode(book))
    wait(5s)
    for _ in 0..4 { expect_legible([]) }
  }
}

test "planks that drift in the thaw leave their numbers clear, on the smallest picture" {
  tab = open_in_window(568, 320)
  for book in endings(true).filter(it => it.crossing.game().chart.fate == :thawed) {
    tab.store(:local, "logbook", json.encode(book))
    expect_legible([])
  }
}

test "a long margin in the last lane isn't cut off by the edge of a phone" {
  // Five horses weigh 17 with the great bell, and river 167 is 4 thick at F1.
  tab = open_in_window(390, 800)
  tab.visit("/?river=167&bell=great")
  steer(tab, ["F1"])
  haul(tab, 5)
  expect_legible(["13 too heavy"])
}
