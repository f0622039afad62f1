import test_tabs { BrowserTab, css, open_tab, role, wait }
import ./visits {
  card, color_on, deliver, haul, open_river, plank, steer, steer_to_deliver, text_of,
}

with test_tabs

fn column(tab: BrowserTab, number: Int) -> Text {
  tab.texts(css(".margins tbody td:nth-child({number})")).join(", ")
}

test "a delivered bell turns every card over, and shows how close each stretch came" {
  set_time_limit(120s)
  tab = open_river(7)
  tab.click(card("A1"))
  deliver(tab)
  expect text_of(tab, ".verdict h2") == "The bell rings out!"
  expect text_of(tab, ".verdict > p")
    == "You’re across on day 5, with 11 coins left for the feast. The closest call was E11, with 1 to spare."

  // Three horses stop on C3, D6, D8 and E11, and then two make the last pull.
  expect column(tab, 1) == "C1, C2, C3, C4, D5, D6, D7, D8, D9, D10, E11, E12"
  expect column(tab, 2) == "19, 18, 19, 20, 22, 21, 18, 18, 19, 17, 15, 16"
  expect column(tab, 3) == "12, 12, 12, 12, 12, 12, 12, 12, 12, 12, 12, 10"
  expect column(tab, 4) == "0, 0, 2, 0, 0, 2, 0, 2, 0, 0, 2, 0"
  expect column(tab, 5).replace(" to spare", "") == "7, 6, 5, 8, 10, 7, 6, 4, 7, 5, 1, 6"
  expect tab.name_of(card("B12")) == "B12: 6 thick"
  expect tab.name_of(card("E11")) == "E11: 15 thick, 1 to spare"
  expect color_on(tab, "E11", -33.0, 22.0) == "#ffab4a"
  expect color_on(tab, "E11", 28.0, -20.0) == "#7da9cd"  // That's the shade of ice 15 thick.
  expect color_on(tab, "D10", -33.0, 22.0) == "#57d69b"
}

test "a sunk bell's ending gives the sum that broke the ice" {
  tab = open_river(7)
  steer(tab, ["D1", "D2", "D3"])
  haul(tab, 3)
  haul(tab, 5)
  expect text_of(tab, ".verdict h2") == "The river takes the bell"
  expect text_of(tab, ".verdict > p")
    .starts_with("D3 was 16 thick, less 2 of strain, and the load was 16.")
  expect column(tab, 5) == "0 to spare, 1 to spare, 2 too heavy"
  expect text_of(tab, ".gauge.close") == "0 to spare | 1 to spare"
  expect text_of(tab, ".gauge.broken") == "2 too heavy"
  (ice, borne) = (tab.bounding_boxes(css(".bar .ice")), tab.bounding_boxes(css(".bar .borne")))
  expect (borne[2].width / ice[2].width).is_near(18.0 / 16.0, 0.01)
}

test "a team that's too slow is caught by the thaw" {
  set_time_limit(120s)
  tab = open_river(7)
  steer(tab, ["C1", "C2", "C3", "C4", "C5", "C6"])
  for _ in 0..6 { haul(tab, 1) }
  expect text_of(tab, ".verdict h2") == "The thaw has come" and text_of(tab, ".day") == "Day 6 of 6"
  expect text_of(tab, ".verdict > p")
    == "The ice goes out with the sledge 7 stretches short of the bank. The closest call was C2, with 8 to spare."
}

test "a sledge that never leaves the bank is caught by the thaw, and has no table" {
  set_time_limit(120s)

  // A link that names no bell gives the church bell.
  tab = open_tab("/?river=62")
  tab.set_frame_rate(1)
  for pips in [2, 2, 1, 2, 1, 1] {
    haul(tab, 1)
    expect text_of(tab, ".news")
      == "You roll {pips}, too few to move. The sledge is still on the near bank."
  }

  expect text_of(tab, ".verdict h2") == "The thaw has come"
  expect text_of(tab, ".verdict > p") == "The sledge never left the bank. Perhaps next winter."
  expect tab.count(css(".margins, table")) == 0
  expect text_of(tab, ".tally") == "Church bell: 0 of 1 delivered"
  tab.reload()
  expect text_of(tab, ".news") == "Every card is face up now."
}

test "the table can be sorted by how close each card came, either way" {
  tab = open_river(7)
  steer(tab, ["D1", "D2", "D3"])
  for horses in [3, 5] { haul(tab, horses) }
  expect column(tab, 1) == "D1, D2, D3"
  for order in ["D3, D1, D2", "D2, D1, D3"] {
    tab.click(role(:button, "How close it came"))
    expect column(tab, 1) == order
  }
}

test "no card is turned over until the last haul has been shown" {
  tab = open_river(7)
  steer(tab, ["E1"])
  tab.click("Haul with 3 horses")
  wait(1s)
  expect tab.name_of(card("A1")) == "A1: face down" and tab.count(css(".verdict")) == 0
  wait(1s)
  expect tab.name_of(card("A1")) == "A1: 22 thick" and tab.count(css(".verdict")) == 1
}

test "a card's row is from the morning when a heavier team was hitched on it" {
  tab = open_river(7)
  steer(tab, ["C1", "D2"])
  haul(tab, 1)
  haul(tab, 4)

  // One horse stops on C1, which is 19 thick. Four leave it, and break D2, which is 13.
  expect column(tab, 3) == "14, 14" and column(tab, 4) == "2, 0"
  expect column(tab, 5) == "3 to spare, 1 too heavy"
}

fn row(tab: BrowserTab, number: Int) -> Text {
  text_of(tab, ".margins tbody tr:nth-child({number}) td")
}

test "a sinking on planks is told with the load that the card bore" {
  tab = open_river(7)
  steer(tab, ["E1"])
  plank(tab, ["E1"])
  haul(tab, 4)
  expect text_of(tab, ".verdict > p").starts_with("E1 was 9 thick, and the load was 11.")
  expect row(tab, 1) == "E1 planked | 9 | 11 | 0 | 2 too heavy"
  expect tab.name_of(card("E1")) == "E1: 9 thick, planked, 2 too heavy"
}

test "a card whose planks were taken up breaks under the full load, and isn't marked" {
  tab = open_river(7)
  steer(tab, ["E1"])
  plank(tab, ["E1", "E1"])
  haul(tab, 3)
  expect tab.is_visible("The river takes the bell") and text_of(tab, ".purse") == "12 coins"
  expect text_of(tab, ".verdict > p").starts_with("E1 was 9 thick, and the load was 12.")
  expect row(tab, 1) == "E1 | 9 | 12 | 0 | 3 too heavy"
}

test "taking planks from under the sledge can be that card's worst moment" {
  tab = open_river(7)
  steer(tab, ["D1", "D2"])
  plank(tab, ["D1"])
  haul(tab, 2)
  plank(tab, ["D1"])
  for horses in [1, 5] { haul(tab, horses) }
  expect row(tab, 1) == "D1 | 12 | 10 | 2 | 0 to spare"
}

test "planks under the sledge ease the next morning, and not the night before" {
  set_time_limit(120s)
  tab = open_river(7)
  steer_to_deliver(tab)
  haul(tab, 3)
  plank(tab, ["C3"])
  expect tab.name_of(card("C3")) == "C3: 17+ thick, planked, under the sledge with strain 2"
  expect text_of(tab, ".needs") == "Ice needed: 12 to pass, 14 to stop, 11 to leave C3"
  for _ in 0..2 { haul(tab, 3) }
  expect text_of(tab, ".needs") == "Ice needed: 12 to pass, 14 to stop, 14 to leave D8"
  plank(tab, ["E11"])
  haul(tab, 3)
  expect tab.name_of(card("E11")) == "E11: 14+ thick, planked, under the sledge with strain 2"
  haul(tab, 2)

  expect text_of(tab, ".verdict > p").starts_with("You’re across on day 5, with 8 coins left")
  expect row(tab, 3) == "C3 planked | 19 | 12 | 2 | 5 to spare"
  expect row(tab, 11) == "E11 planked | 15 | 9 | 2 | 4 to spare"
  expect tab.count(css(".margins .planked")) == 2

  // The marks leave room for the margins on the narrowest phone.
  tab.resize(320, 568)
  expect not tab.overflows_horizontally(css("html, .data-table"))
}
