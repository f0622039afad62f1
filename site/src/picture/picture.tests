// Checks that each figure on the canvas can be read. River 7 is in visits.tests.
import test_tabs { BrowserTab, wait }
import ../visits { card, haul, open_river, steer, team }
import ./reader { Reader, Writing }

data Proofreader {}

Proofreader is Reader {
  fn is_proofreading(self) -> Bool { true }
  fn see(self, _frame: [Writing]) {}
}

with test_tabs, Reader = Proofreader {}

fn open_at(width: Int, height: Int) -> BrowserTab {
  tab = open_river(7)
  tab.set_reduced_motion(true)
  tab.set_frame_rate(1)
  tab.resize(width, height)
  tab
}

fn next_frame() -> List<Writing> {
  wait(1s)
  (Reader.see.calls.last() else panic("nothing was painted")).args.frame.list()
}

fn flaws(frame: [Writing]) -> List<Text> {
  frame.filter_map(it => it.flaw.map(flaw => "{it.text} is {flaw.name}"))
}

// Expects these figures to be painted, and those and all others to be whole.
fn expect_legible(figures: [Str]) {
  frame = next_frame()
  expect figures.filter(figure => not frame.any(it => it.text == figure)) == []
  expect flaws(frame) == []
}

test "nothing is painted over the margin of the card that broke" {
  tab = open_at(1280, 800)
  steer(tab, ["E1"])
  haul(tab, 3)
  expect_legible(["3 too heavy"])
}
