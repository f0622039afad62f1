// Opens the page on saves that can't be read.
import test_tabs { BrowserTab, css, open_blank_tab, open_tab }
import ./visits { card, haul, open_river, steer, tallies, text_of }

with test_tabs

const crossing_lost =
  "Your last crossing couldn’t be read, so this is a new one. Your tally is safe."

const both_lost = "Your saved crossing and tally couldn’t be read, so both start afresh."
const one_try = "Not tried yet | 0 of 1 delivered | Not tried yet"
const no_tries = "Not tried yet | Not tried yet | Not tried yet"

// What's saved once the church bell has sunk on river 7.
fn sunk_save() -> Text {
  tab = open_river(7)
  steer(tab, ["E1"])
  haul(tab, 3)
  saved = tab.stored(:local, "logbook") else panic("nothing was saved")
  tab.close()
  saved
}

fn open_on(saved: Str, address: Str = "/") -> BrowserTab {
  tab = open_blank_tab()
  tab.store(:local, "logbook", saved)
  tab.visit(address)
  tab.set_frame_rate(1)
  tab
}

fn message(tab: BrowserTab) -> Text { text_of(tab, ".loss p") }

test "a crossing that can't be read gives way to a new one, and the tally is kept" {
  damaged = sunk_save().replace("haul", "skate")
  is_by_link = each(false, true)
  tab = open_on(damaged, if is_by_link { "/?river=9" } else { "/" })
  expect text_of(tab, ".gauges p") == "Day 1 of 6 | 12 coins" and tallies(tab) == one_try
  expect message(tab) == crossing_lost
  expect (text_of(tab, ".crossing") == "Church bell, river 9") == is_by_link

  tab.click(card("C1"))
  expect message(tab) == ""
  tab.reload()
  expect message(tab) == "" and text_of(tab, ".purse") == "11 coins" and tallies(tab) == one_try
  expect tab.stored(:local, "logbook.unread") == damaged
}

test "when the tally can't be read either, the page says that both start afresh" {
  saved = sunk_save()
  damaged = saved[..saved.size - 10]
  tab = open_on(damaged, each("/", "/?river=9"))
  expect message(tab) == both_lost and tallies(tab) == no_tries
  tab.click(card("C1"))
  expect message(tab) == "" and tab.stored(:local, "logbook.unread") == damaged
}

test "a first visit says nothing of a save" {
  expect open_tab(each("/", "/?river=9")).count(css(".loss")) == 0
}
