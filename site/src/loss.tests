// Opens the page on saves that can't be read.
import test_tabs { BrowserTab, css, open_blank_tab, open_tab, wait }
import ./visits { card, haul, is_on_screen, open_river, steer, tallies, team, text_of }

with test_tabs

const crossing_lost =
  "Your last crossing couldn’t be read, so this is a new one. Your tally is safe."

const both_lost = "Your saved crossing and tally couldn’t be read, so both start afresh."
const one_try = "Not tried yet | 0 of 1 delivered | Not tried yet"
const no_tries = "Not tried yet | Not tried yet | Not tried yet"

// What's saved once the church bell has sunk on river 7.
fn sunk_save() -> Text {
  tab = open_river(7)
  steer(tab, ["E1"])
  haul(tab, 3)
  saved = tab.stored(:local, "logbook") else panic("nothing was saved")
  tab.close()
  saved
}

fn open_with_save(saved: Str, address: Str = "/") -> BrowserTab {
  tab = open_blank_tab()
  tab.store(:local, "logbook", saved)
  tab.visit(address)
  tab.set_frame_rate(1)
  tab
}

fn message(tab: BrowserTab) -> Text { text_of(tab, ".loss p") }

test "a damaged save gives a fresh crossing" {
  tab = open_river(7)
  tab.store(
    :local,
    "logbook",
    `{"crossing":{"river":7,"bell":"church","moves":[{"haul":[9,{"lanes":[0]}]}]}}`,
  )
  tab.reload()
  tab.click(card("C1"))
  expect text_of(tab, ".gauges p") == "Day 1 of 6 | 11 coins"
}

test "a crossing that can't be read gives way to a new one, and the tally is kept" {
  damaged = sunk_save().replace("haul", "skate")
  is_by_link = each(false, true)
  tab = open_with_save(damaged, if is_by_link { "/?river=9" } else { "/" })
  expect text_of(tab, ".gauges p") == "Day 1 of 6 | 12 coins" and tallies(tab) == one_try
  expect message(tab) == crossing_lost
  expect (text_of(tab, ".crossing") == "Church bell, river 9") == is_by_link

  tab.click(card("C1"))
  expect message(tab) == ""
  tab.reload()
  expect message(tab) == "" and text_of(tab, ".purse") == "11 coins" and tallies(tab) == one_try
  expect tab.stored(:local, "logbook.unread") == damaged
}

test "when the tally can't be read either, the page says that both start afresh" {
  saved = sunk_save()
  damaged = saved[..saved.size - 10]
  tab = open_with_save(damaged, each("/", "/?river=9"))
  expect message(tab) == both_lost and tallies(tab) == no_tries
  tab.click(card("C1"))
  expect message(tab) == "" and tab.stored(:local, "logbook.unread") == damaged
}

test "a second save that can't be read is kept beside the first" {
  tab = open_with_save("first")
  tab.click(card("C1"))
  tab.close()
  later = open_with_save("second")
  later.click(card("C1"))
  expect later.stored(:local, "logbook.unread") == "first"
  expect later.stored(:local, "logbook.unread.2") == "second"
}

test "a first visit says nothing of a save" {
  expect open_tab(each("/", "/?river=9")).count(css(".loss")) == 0
}

// A crossing with a hole in it, and a tally that no tab has seen before.
const sound_save =
  `{"crossing":{"river":8,"bell":"great","moves":[{"drill":{"stretch":1,"lane":2}}]},`
    + `"choices":{"horses":2,"flags":[]},`
    + `"results":[{"river":3,"bell":"chapel","is_delivered":true},`
    + `{"river":4,"bell":"church","is_delivered":false}]}`

const two_tries = "1 of 1 delivered | 0 of 1 delivered | Not tried yet"

// Each spoils the save in another way, and leaves its tally whole.
const damages: List<(Text, Text)> = [
  (`"drill"`, `"skate"`),
  (`"lane":2`, `"lane":6`),
  (`"horses":2`, `"horses":9`),
  (`"crossing"`, `"voyage"`),
  (`"moves":[`, `"moves:`),
  (`]}`, `]`),
]

type Arrival = opened | linked | heard | missed

// A tab that's open meets another's save by its next move, whether or not it was told of it.
fn meet(saved: Str, arrival: Arrival) -> BrowserTab {
  if arrival == :opened { return open_with_save(saved) }
  if arrival == :linked { return open_with_save(saved, "/?river=9") }
  tab = open_river(7)
  tab.store(:local, "logbook", saved, is_heard: arrival == :heard)
  tab.click(card("A1"))
  tab
}

test "whatever else is damaged, and however the page meets it, a whole tally is never lost" {
  set_time_limit(120s)
  (sound, spoiled) = damages[each(0..damages.size)]
  damaged = sound_save.replace(sound, spoiled)
  tab = meet(damaged, Arrival.all[each(0..Arrival.all.size)])
  expect message(tab) == crossing_lost and tallies(tab) == two_tries
  tab.click(card("C1"))
  tab.reload()
  expect tallies(tab) == two_tries
  expect tab.stored(:local, "logbook.unread") == damaged
}

test "a save that can be read opens as it was, with no message" {
  tab = meet(sound_save, each(:opened, :missed))
  expect text_of(tab, "header p") == "Great bell, river 8 | Day 1 of 6 | 11 coins"
  expect message(tab) == "" and tallies(tab) == two_tries
  expect tab.stored_keys(:local).all(key => key != "logbook.unread")
}

test "the message stays until it's dismissed or a move is made" {
  tab = open_with_save(sound_save.replace("drill", "skate"), each("/", "/?river=9"))
  wait(60s)
  tab.click(team(2))
  steer(tab, ["A1"])
  tab.reload()
  expect message(tab) == crossing_lost

  tab.click(each("Dismiss", css("#haul")))
  expect message(tab) == ""
  tab.reload()
  expect message(tab) == "" and tallies(tab) == two_tries
}

test "a damaged save is left alone until something is done, and dismissing its message will do" {
  damaged = sound_save.replace("drill", "skate")
  (first, second) = (open_with_save(damaged), open_tab("/"))
  expect message(second) == crossing_lost and first.stored(:local, "logbook") == damaged

  dealt = text_of(first, ".crossing")
  first.click("Dismiss")
  first.reload()
  for tab in [first, second] {
    expect message(tab) == "" and text_of(tab, ".crossing") == dealt and tallies(tab) == two_tries
  }

  expect first.stored(:local, "logbook.unread") == damaged
}

test "the new crossing goes on when the browser has no room to save it" {
  tab = meet(sound_save.replace("drill", "skate"), each(:opened, :missed))
  tab.set_storage_full(true)
  for name in ["C1", "C2"] { tab.click(card(name)) }
  expect text_of(tab, ".purse") == "10 coins" and message(tab) == ""
}

test "the message is in sight as the page opens, whatever the window's size" {
  (width, height) = each((320, 200), (320, 360), (540, 200), (390, 750), (1001, 501), (1366, 650))
  tab = open_with_save(sound_save.replace("drill", "skate"))
  tab.set_reduced_motion(true)
  tab.resize(width, height)
  tab.reload()
  words = tab.bounding_box(css(".loss p"))
  expect is_on_screen(words, height) and not tab.bounding_box(css("header")).overlaps(words)
  for target in [card("F12"), card("A1")] { tab.hover(target) }
  tab.click("Dismiss")
  expect message(tab) == ""
}
