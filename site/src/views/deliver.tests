// Deliver, as the foreman sees it. The cases are the owner's.
import test_tabs { becomes_true, css, open_tab }
import ./steps { cars_of, leave_them, places, text_of }

with test_tabs

test "a delivery is of all the wagons, wagons first, until something else is asked for" {
  tab = open_tab("/")
  tab.click("Locomotive")
  tab.click("Deliver")
  tab.type("Destination", "Grain quay")
  expect text_of(tab, ".move-card h2") == "Grain train: deliver 4 wagons to Grain quay"
  expect text_of(tab, ".summary") == "From Siding 2 · 2 reversals · 944 m"
  expect text_of(tab, "[aria-pressed=true]") == "Deliver | Wagons"
    and not tab.is_visible("Either end")
  expect text_of(tab, ".coupling h3") == "Uncouple between Locomotive 1 and Hopper 2"
  expect tab.count(css(".warning")) == 0

  tab.type("Destination", "Container quay")
  tab.click("Locomotive")
  tab.type("Wagons to leave", "The last 1, from Tank 5")
  tab.reload()
  expect text_of(tab, ".summary") == "From Siding 2 · 3 reversals · 1,008 m"
  expect text_of(tab, ".afterwards li") == "Locomotive 1 | Hopper 2 | Hopper 3 | Van 4"
  expect tab.count(css(".warning")) == 1

  tab.type("Train", "Harbor pilot, 46 m")
  expect text_of(tab, ".move-card h2") == "Harbor pilot: deliver 2 wagons to Container quay"
}

test "one card gives a whole run-round, and one Undo takes it all back" {
  tab = open_tab("/")
  parked = places(tab)
  tab.click("Deliver")
  expect text_of(tab, ".summary") == "From Siding 2 · 6 reversals · 1,267 m"
  expect tab.texts(css(".steps h3")) == [
    "Wagons first, 190 m",
    "Locomotive first, 229 m",
    "Uncouple between Locomotive 1 and Hopper 2",
    "Forward, 43 m",
    "Backward, 97 m",
    "Forward, 97 m",
    "Backward, 10 m",
    "Couple Locomotive 1 to Tank 5",
    "Wagons first, 162 m",
    "Locomotive first, 239 m",
    "Wagons first, 200 m",
    "Uncouple between Locomotive 1 and Tank 5",
  ]
  expect text_of(tab, ".flag")
    == "1 Reverse | 2 Uncouple | 3 Reverse | 4 Reverse | 5 Reverse | 6 Couple | 7 Reverse | 8 Reverse | 9 Uncouple"
  expect text_of(tab, ".step-number") == "1 | 2 | 3 | 4 | 5 | 6 | 7 | 8 | 9"
  expect tab.count(css(".stop b")) == 6

  tab.type("Meters traveled", "1267")
  rehearsed = places(tab)
  tab.click(leave_them)
  expect tab.is_visible("That job is done.") and tab.count(css(".way")) == 0
  expect places(tab) == rehearsed
  expect cars_of(tab, "Grain train") == "1" and cars_of(tab, "Wagons 1") == "5 | 4 | 3 | 2"

  tab.click("Undo")
  expect places(tab) == parked and cars_of(tab, "Grain train") == "1 | 2 | 3 | 4 | 5"
  expect tab.is_disabled("Undo") and tab.is_visible(leave_them)
}

test "Play leaves the wagons standing while the locomotive runs round" {
  set_time_limit(120s)
  tab = open_tab("/")
  tab.click("Deliver")
  tab.click("Show move 3")
  stopped = places(tab)
  expect text_of(tab, ".coupling.current h3") == "Uncouple between Locomotive 1 and Hopper 2"

  tab.click("Show move 5")
  expect text_of(tab, ".readout") == "Move 5 of 9 · Forward"
    and tab.count(css(".coupling.current")) == 0
  expect places(tab)[1..] == stopped[1..] and places(tab)[0] != stopped[0]

  // Switch 3 is at x = 440, and the locomotive's middle is a meter short of it.
  tab.click("Show move 7")
  expect places(tab)[1..] == stopped[1..] and places(tab)[0].starts_with("translate(438.9 ")
  expect cars_of(tab, "Grain train") == "1 | 5 | 4 | 3 | 2" and tab.count(css(".car")) == 14

  tab.set_frame_rate(20)
  tab.click("Show move 1")
  tab.click("Play")
  expect becomes_true(30s, () => tab.is_visible("Play"))
  expect tab.value("Meters traveled") == "1267"
}

test "a train that's already there has a card that only uncouples, and nothing to play" {
  tab = open_tab("/")
  parked = places(tab)
  tab.click("Deliver")
  tab.type("Destination", "Siding 2")
  expect text_of(tab, ".steps h3") == "Uncouple between Locomotive 1 and Hopper 2"
  expect tab.count(css(".arrives")) == 0 and tab.is_disabled("Play")
  tab.click(leave_them)
  expect places(tab) == parked and cars_of(tab, "Wagons 1") == "2 | 3 | 4 | 5"
}
