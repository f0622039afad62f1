// Checks that each figure on the canvas can be read. River 7 is in visits.tests.
import test_tabs { BrowserTab, wait }
import ../visits { card, haul, open_river, steer, team }
import ./reader { Reader, Writing }

data Proofreader {}

Proofreader is Reader {
  fn is_proofreading(self) -> Bool { true }
  fn see(self, _frame: [Writing]) {}
}

with test_tabs, Reader = Proofreader {}

fn open_at(width: Int, height: Int) -> BrowserTab {
  tab = open_river(7)
  tab.set_reduced_motion(true)
  tab.set_frame_rate(1)
  tab.resize(width, height)
  tab
}

fn next_frame() -> List<Writing> {
  wait(1s)
  (Reader.see.calls.last() else panic("nothing was painted")).args.frame.list()
}

fn flaws(frame: [Writing]) -> List<Text> {
  frame.filter_map(it => it.flaw.map(flaw => "{it.text} is {flaw.name}"))
}

// Expects these figures to be painted, and those and all others to be whole.
fn expect_legible(figures: [Str]) {
  frame = next_frame()
  expect figures.filter(figure => not frame.any(it => it.text == figure)) == []
  expect flaws(frame) == []
}

test "nothing is painted over the margin of the card that broke" {
  tab = open_at(1280, 800)
  steer(tab, ["E1"])
  haul(tab, 3)
  expect_legible(["3 too heavy"])
}

test "on a phone, the sledge's tags leave the range behind it clear" {
  tab = open_at(390, 800)
  haul(tab, 3)
  tab.click(team(2))
  expect next_frame().count(it => it.text == "15+") == 2
  expect_legible(["15+", "stuck 8%", "17+, strain 2"])
}

test "on a phone, the stops' tags are clear of drilled cards' numbers" {
  tab = open_at(390, 800)
  for name in ["B1", "B2", "B3"] { tab.click(card(name)) }
  expect_legible(["16%", "46%", "33%", "23", "21", "20"])
}
