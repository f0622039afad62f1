import test_tabs { BrowserTab }
import ./visits { card, haul, open_river, plank, steer }

data Silence {}

Silence is Speaker {
  fn play(self, _cue: Cue) {}
  fn hush(self) {}
}

with test_tabs, Speaker = Silence {}

test "muting stops a bell that's already ringing" {
  set_time_limit(120s)
  tab = open_river(7, :chapel)
  steer(tab, ["E12"])
  for horses in [5, 4, 5] { haul(tab, horses) }
  expect Speaker.play.calls.last()?.args.cue == :bell and Speaker.hush.calls.is_empty()
  tab.click("Mute")
  expect Speaker.hush.calls.size == 1
}

fn drill_and_haul(tab: BrowserTab, hole: Str) {
  tab.click(card(hole))
  haul(tab, 2)
}

test "however the page is muted, it falls silent and stays so until that's undone" {
  tab = open_river(7)
  drill_and_haul(tab, "C1")
  expect Speaker.play.calls.map(it => it.args.cue) == [:drill, :dice, :hooves]

  match each("button", "key", "another tab") {
    "button" => tab.click("Mute")
    "key" => tab.press("m")
    else => tab.store(:local, "muted", "true")
  }

  expect Speaker.hush.calls.size == 1
  drill_and_haul(tab, "C2")
  expect Speaker.play.calls.size == 3

  tab.click("Mute")
  tab.click(card("C9"))
  expect Speaker.play.calls.size == 4
}

test "laying planks makes no sound, even on a card that has creaked" {
  tab = open_river(7)
  steer(tab, ["D1", "D2", "D3"])
  haul(tab, 3)
  heard = Speaker.play.calls.size
  plank(tab, ["D3", "D4"])
  expect visits.text_of(tab, ".purse") == "8 coins" and Speaker.play.calls.size == heard
}

test "taking planks up makes no sound, even if that leaves the sledge nothing to spare" {
  tab = open_river(7)
  steer(tab, ["D1"])
  plank(tab, ["D1"])
  haul(tab, 2)
  heard = Speaker.play.calls.size
  plank(tab, ["D1"])
  expect visits.text_of(tab, ".purse") == "12 coins" and Speaker.play.calls.size == heard
}
