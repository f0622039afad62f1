import test_tabs
import ./visits { haul, open_river, steer }

data Silence {}

Silence is Speaker {
  fn play(self, _cue: Cue) {}
  fn hush(self) {}
}

with test_tabs, Speaker = Silence {}

test "muting stops a bell that's already ringing" {
  set_time_limit(120s)
  tab = open_river(7, :chapel)
  steer(tab, ["E12"])
  for horses in [5, 4, 5] { haul(tab, horses) }
  expect Speaker.play.calls.last()?.args.cue == :bell and Speaker.hush.calls.is_empty()
  tab.click("Mute")
  expect Speaker.hush.calls.size == 1
}
