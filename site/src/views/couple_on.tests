// Coupling on, as the foreman sees it. The cases are the owner's.
import test_tabs { becomes_true, css, open_tab }
import /site/src/model/examples { Example }
import /site/src/routing/yards { harbor_with_vans_at }
import ./steps { ask_to_couple_on, cars_of, couple_on, leave_them, open_yard, places, text_of }

with test_tabs

test "the Harbor pilot's wagons are coupled on to the Fish vans, and fetched with them" {
  tab = open_tab("/")
  parked = places(tab)
  ask_to_couple_on(tab, "Harbor pilot, 46 m", "Cold store")
  tab.reload()
  expect text_of(tab, ".move-card h2") == "Harbor pilot: deliver 2 wagons to Cold store"
  expect text_of(tab, ".summary") == "From Siding 1 · 3 reversals · 866 m"
  expect text_of(tab, ".coupling h3")
    == "Couple Van 8 to Van 11 | Uncouple between Locomotive 6 and Flat 7"
  expect text_of(tab, ".joined > span") == "From the far end, Fish vans is then"
  expect text_of(tab, ".joined li") == "Van 13 | Van 12 | Van 11 | Van 8 | Flat 7"

  tab.click(couple_on)
  expect text_of(tab, ".no-route h2") == "No route to Cold store"
  tab.click(couple_on)
  tab.click(leave_them)
  expect tab.is_visible("That job is done.") and not tab.is_visible(couple_on)
  expect cars_of(tab, "Fish vans") == "7 | 8 | 11 | 12 | 13" and tab.count(css(".cut")) == 5
  expect places(tab)[10..] == parked[10..]

  tab.click("Fetch")
  tab.type("Wagons to fetch", "Fish vans, on Cold store")
  tab.type("Destination", "Quay lead")
  expect text_of(tab, ".summary") == "From Cold store · 0 reversals · 150 m"
  expect text_of(tab, ".afterwards li")
    == "Locomotive 6 | Flat 7 | Van 8 | Van 11 | Van 12 | Van 13"
}

test "one wagon can be coupled on, and one Undo takes it back" {
  tab = open_tab("/")
  parked = places(tab)
  ask_to_couple_on(tab, "Harbor pilot, 46 m", "Cold store")
  tab.type("Wagons to leave", "The last 1, from Van 8")
  expect text_of(tab, ".summary") == "From Siding 1 · 3 reversals · 866 m"
  expect text_of(tab, ".coupling h3").ends_with("Uncouple between Flat 7 and Van 8")

  tab.click(leave_them)
  expect cars_of(tab, "Fish vans") == "8 | 11 | 12 | 13"
  expect tab.texts(css(".request option")).has("Harbor pilot, 32 m")

  tab.click("Undo")
  expect places(tab) == parked and tab.is_disabled("Undo")
  expect cars_of(tab, "Fish vans") == "11 | 12 | 13" and cars_of(tab, "Harbor pilot") == "6 | 7 | 8"
}

test "coupling on is off at first, and has no effect where it isn't offered" {
  tab = open_tab("/")
  tab.type("Destination", "East neck")
  expect not tab.is_visible(couple_on)
  tab.click("Deliver")
  expect not tab.is_checked(couple_on)
  tab.click(couple_on)
  expect text_of(tab, ".summary") == "From Siding 2 · 4 reversals · 834 m"
  expect text_of(tab, ".joined li") == "Flat 14 | Hopper 2 | Hopper 3 | Van 4 | Tank 5"

  tab.type("Destination", "Grain quay")
  expect not tab.is_visible(couple_on)
  expect text_of(tab, ".summary") == "From Siding 2 · 2 reversals · 944 m"

  // The Empty tanks are on the Harbor pilot's own track.
  tab.type("Train", "Harbor pilot, 46 m")
  tab.type("Destination", "Siding 1")
  expect not tab.is_visible(couple_on)
  expect text_of(tab, ".steps h3") == "Uncouple between Locomotive 6 and Flat 7"

  tab.type("Destination", "Cold store")
  expect tab.is_checked(couple_on)
}

test "the page says why wagons can't be coupled on, and gives no card" {
  tab = open_yard(harbor_with_vans_at(28))
  ask_to_couple_on(tab, "Harbor pilot, 46 m", "Cold store")
  expect text_of(tab, ".no-route p").ends_with("up to Fish vans, and the train needs 51 m.")
  expect tab.count(css(".move-card, .no-route li")) == 0

  tab.click("Locomotive")
  expect text_of(tab, ".warning")
    .starts_with("Wagons can't be coupled on if the locomotive arrives")
  expect tab.count(css(".move-card")) == 0
}

test "a Deliver that an older page saved doesn't couple on" {
  tab = open_yard(Example.oil_terminal.yard())
  tab.store(:local, "request", `{"train":1,"destination":2,"kind":"deliver","to_leave":2}`)
  tab.reload()
  expect text_of(tab, ".summary") == "From Arrival road · 1 reversal · 262 m"

  tab.click(couple_on)
  expect text_of(tab, ".summary") == "From Arrival road · 1 reversal · 267 m"
  expect text_of(tab, ".coupling h3").starts_with("Couple Tank 6 to Tank 7")
}

test "Play ends with the wagons coupled on, and the locomotive uncoupled" {
  set_time_limit(120s)
  tab = open_tab("/")
  ask_to_couple_on(tab, "Grain train, 69 m", "East neck")
  expect text_of(tab, ".flag").ends_with(" | 6 Couple | 7 Couple, uncouple")
  tab.type("Meters traveled", "833")
  expect cars_of(tab, "Spare flat") == "14" and cars_of(tab, "Grain train") == "1 | 5 | 4 | 3 | 2"
  expect text_of(tab, ".readout") == "Move 7 of 7 · Wagons first"

  tab.set_frame_rate(20)
  tab.click("Play")
  expect becomes_true(30s, () => tab.value("Meters traveled") == "834")
  expect cars_of(tab, "Spare flat") == "14 | 2 | 3 | 4 | 5" and cars_of(tab, "Grain train") == "1"
  expect text_of(tab, ".readout") == "Move 7 of 7 · Couple, uncouple"
  expect text_of(tab, ".coupling.current h3")
    == "Couple Hopper 2 to Flat 14 | Uncouple between Locomotive 1 and Tank 5"

  rehearsed = places(tab)
  tab.click(leave_them)
  expect places(tab) == rehearsed
}
