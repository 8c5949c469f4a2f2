// Deliver and Fetch, as the foreman sees them. The cases are the owner's.
import json
import random
import test_tabs { BrowserTab, becomes_true, css, open_tab }
import /site/src/model/cut { Kind }
import /site/src/model/examples { Example }
import /site/src/routing/yards { harbor_with_spur, harbor_with_vans_at, one_switch, with_vans }
import ./steps { click_at, drag, open_with, open_yard, text_of }

with test_tabs

const leave_them = "Mark as done, and leave the wagons there"
const park_it = "Mark as done, and park the train there"

fn cars_of(tab: BrowserTab, name: Str) -> Text { text_of(tab, "[data-name='{name}'] text") }

fn places(tab: BrowserTab) -> List<Text> {
  List.filled_by(14, n => tab.attribute(css(".car text", text: "{n + 1}"), "transform") else "")
}

test "a delivery is of all the wagons, wagons first, until something else is asked for" {
  tab = open_tab("/")
  tab.click("Locomotive")
  tab.click("Deliver")
  tab.type("Destination", "Grain quay")
  expect text_of(tab, ".move-card h2") == "Grain train: deliver 4 wagons to Grain quay"
  expect text_of(tab, ".summary") == "From Siding 2 · 2 reversals · 944 m"
  expect text_of(tab, "[aria-pressed=true]") == "Deliver | Wagons"
    and not tab.is_visible("Either end")
  expect text_of(tab, ".coupling h3") == "Uncouple between Locomotive 1 and Hopper 2"
  expect tab.count(css(".warning")) == 0

  tab.type("Destination", "Container quay")
  tab.click("Locomotive")
  tab.type("Wagons to leave", "The last 1, from Tank 5")
  tab.reload()
  expect text_of(tab, ".summary") == "From Siding 2 · 3 reversals · 1,008 m"
  expect text_of(tab, ".afterwards li") == "Locomotive 1 | Hopper 2 | Hopper 3 | Van 4"
  expect tab.count(css(".warning")) == 1

  tab.type("Train", "Harbor pilot, 46 m")
  expect text_of(tab, ".move-card h2") == "Harbor pilot: deliver 2 wagons to Container quay"
}

test "one card gives a whole run-round, and one Undo takes it all back" {
  tab = open_tab("/")
  parked = places(tab)
  tab.click("Deliver")
  expect text_of(tab, ".summary") == "From Siding 2 · 6 reversals · 1,267 m"
  expect tab.texts(css(".steps h3")) == [
    "Wagons first, 190 m",
    "Locomotive first, 229 m",
    "Uncouple between Locomotive 1 and Hopper 2",
    "Forward, 43 m",
    "Backward, 97 m",
    "Forward, 97 m",
    "Backward, 10 m",
    "Couple Locomotive 1 to Tank 5",
    "Wagons first, 162 m",
    "Locomotive first, 239 m",
    "Wagons first, 200 m",
    "Uncouple between Locomotive 1 and Tank 5",
  ]
  expect text_of(tab, ".flag")
    == "1 Reverse | 2 Uncouple | 3 Reverse | 4 Reverse | 5 Reverse | 6 Couple | 7 Reverse | 8 Reverse | 9 Uncouple"
  expect text_of(tab, ".step-number") == "1 | 2 | 3 | 4 | 5 | 6 | 7 | 8 | 9"
  expect tab.count(css(".stop b")) == 6

  tab.type("Meters traveled", "1267")
  rehearsed = places(tab)
  tab.click(leave_them)
  expect tab.is_visible("That job is done.") and tab.count(css(".way")) == 0
  expect places(tab) == rehearsed
  expect cars_of(tab, "Grain train") == "1" and cars_of(tab, "Wagons 1") == "5 | 4 | 3 | 2"

  tab.click("Undo")
  expect places(tab) == parked and cars_of(tab, "Grain train") == "1 | 2 | 3 | 4 | 5"
  expect tab.is_disabled("Undo") and tab.is_visible(leave_them)
}

test "Play leaves the wagons standing while the locomotive runs round" {
  set_time_limit(120s)
  tab = open_tab("/")
  tab.click("Deliver")
  tab.click("Show move 3")
  stopped = places(tab)
  expect text_of(tab, ".coupling.current h3") == "Uncouple between Locomotive 1 and Hopper 2"

  tab.click("Show move 5")
  expect text_of(tab, ".readout") == "Move 5 of 9 · Forward"
    and tab.count(css(".coupling.current")) == 0
  expect places(tab)[1..] == stopped[1..] and places(tab)[0] != stopped[0]

  // Switch 3 is at x = 440, and the locomotive's middle is a meter short of it.
  tab.click("Show move 7")
  expect places(tab)[1..] == stopped[1..] and places(tab)[0].starts_with("translate(438.9 ")
  expect cars_of(tab, "Grain train") == "1 | 5 | 4 | 3 | 2" and tab.count(css(".car")) == 14

  tab.set_frame_rate(20)
  tab.click("Show move 1")
  tab.click("Play")
  expect becomes_true(30s, () => tab.is_visible("Play"))
  expect tab.value("Meters traveled") == "1267"
}

test "a lone locomotive has nothing to deliver, and can fetch" {
  tab = open_tab("/")
  tab.click("Deliver")
  tab.click(leave_them)
  tab.type("Destination", "Grain quay")
  expect tab.is_visible("This train has no wagons to deliver.")

  tab.click("Fetch")
  tab.type("Wagons to fetch", "Fish vans, on Cold store")
  expect text_of(tab, ".summary") == "From Container quay · 1 reversal · 463 m"
  expect text_of(tab, ".coupling h3") == "Couple Locomotive 1 to Van 11"
  expect text_of(tab, ".arrives h3") == "The wagons arrive first, led by Van 13"
}

test "two tanks are left at the Oil quay, and fetched back without a move to couple" {
  tab = open_yard(Example.oil_terminal.yard())
  tab.click("Deliver")
  tab.type("Wagons to leave", "The last 2, from Tank 5")
  expect text_of(tab, ".summary") == "From Arrival road · 1 reversal · 425 m"
  tab.click(leave_them)

  tab.click("Fetch")
  tab.type("Wagons to fetch", "Wagons 1, on Oil quay")
  tab.type("Destination", "Arrival road")
  expect text_of(tab, ".summary") == "From Oil quay · 0 reversals · 670 m"
  expect text_of(tab, ".steps h3") == "Couple Tank 4 to Tank 5 | Locomotive first, 670 m"
  expect tab.is_visible("They're touching already.")
  expect text_of(tab, ".readout") == "Move 1 of 1 · Locomotive first"

  tab.click(park_it)
  expect text_of(tab, ".request option").starts_with("Fuel train, 78 m | ")
  expect cars_of(tab, "Fuel train") == "1 | 2 | 3 | 4 | 5 | 6"
}

test "a train that's already there has a card that only uncouples, and nothing to play" {
  tab = open_tab("/")
  parked = places(tab)
  tab.click("Deliver")
  tab.type("Destination", "Siding 2")
  expect text_of(tab, ".steps h3") == "Uncouple between Locomotive 1 and Hopper 2"
  expect tab.count(css(".arrives")) == 0 and tab.is_disabled("Play")
  tab.click(leave_them)
  expect places(tab) == parked and cars_of(tab, "Wagons 1") == "2 | 3 | 4 | 5"
}

test "the train, the wagons to fetch and the destination can be chosen on the schematic" {
  tab = open_tab("/")
  tab.click("Fetch")
  click_at(tab, 9.5, 17.0)
  expect tab.value("Wagons to fetch") == "4"
  for (x, y) in [(18.0, 7.0), (22.5, 7.0), (4.0, 11.0)] { click_at(tab, x, y) }
  expect text_of(tab, ".move-card h2") == "Harbor pilot: fetch Empty tanks to West neck"
  expect text_of(tab, ".summary") == "From Siding 1 · 0 reversals · 184 m"
  expect text_of(tab, ".afterwards li") == "Locomotive 6 | Flat 7 | Van 8 | Tank 10 | Tank 9"
  expect text_of(tab, ".warning").starts_with("The locomotive will be shut in")
}

test "the page says which part of a job can't be done" {
  tab = open_yard(harbor_with_spur(21))
  tab.click("Deliver")
  expect text_of(tab, ".no-route p")
    .ends_with("There's nowhere for the locomotive to run round its wagons.")

  tab.click("Fetch")
  tab.type("Wagons to fetch", "Fish vans, on Cold store")
  expect text_of(tab, ".no-route p")
    .starts_with("The train can reach the wagons, but can't take them there.")
  tab.type("Destination", "Quay lead")
  expect text_of(tab, ".summary") == "From Siding 2 · 2 reversals · 987 m"
  expect text_of(tab, ".place") == "Do it on Cold store. Don't change switch 8 under the train."
}

test "a fetch is refused, with the reason, for the wagons' own track and for too many" {
  tab = open_yard(one_switch(900).yard)
  tab.click("Fetch")
  expect tab.is_visible("This yard has no wagons to fetch.")

  (count, track, reason) =
    each((38, "Quay", "more than 40 vehicles"), (37, "Neck", "on that track already"))
  var sketch = one_switch(900)
  sketch.cut("Vans", List.filled(count, Kind.van), "Neck", 300)
  tab.store(:local, "yard", json.encode(sketch.yard))
  tab.type("Destination", track)
  expect text_of(tab, ".warning").contains(reason) and tab.count(css(".move-card")) == 0
}

test "a request that an older page saved is a Move" {
  tab = open_with("request", `{"train":2,"destination":18,"lead":"rear"}`)
  expect text_of(tab, ".move-card h2") == "Harbor pilot to Grain quay"
  expect text_of(tab, "[aria-pressed=true]") == "Move | Wagons"
}

const couple_on = "Couple on to what's there"

fn ask_to_couple_on(tab: BrowserTab, train: Str, destination: Str) {
  tab.click("Deliver")
  tab.type("Train", train)
  tab.type("Destination", destination)
  tab.click(couple_on)
}

test "the Harbor pilot's wagons are coupled on to the Fish vans, and fetched with them" {
  tab = open_tab("/")
  parked = places(tab)
  ask_to_couple_on(tab, "Harbor pilot, 46 m", "Cold store")
  tab.reload()
  expect text_of(tab, ".move-card h2") == "Harbor pilot: deliver 2 wagons to Cold store"
  expect text_of(tab, ".summary") == "From Siding 1 · 3 reversals · 866 m"
  expect text_of(tab, ".coupling h3")
    == "Couple Van 8 to Van 11 | Uncouple between Locomotive 6 and Flat 7"
  expect text_of(tab, ".joined > span") == "From the far end, Fish vans is then"
  expect text_of(tab, ".joined li") == "Van 13 | Van 12 | Van 11 | Van 8 | Flat 7"

  tab.click(couple_on)
  expect text_of(tab, ".no-route h2") == "No route to Cold store"
  tab.click(couple_on)
  tab.click(leave_them)
  expect tab.is_visible("That job is done.") and not tab.is_visible(couple_on)
  expect cars_of(tab, "Fish vans") == "7 | 8 | 11 | 12 | 13" and tab.count(css(".cut")) == 5
  expect places(tab)[10..] == parked[10..]

  tab.click("Fetch")
  tab.type("Wagons to fetch", "Fish vans, on Cold store")
  tab.type("Destination", "Quay lead")
  expect text_of(tab, ".summary") == "From Cold store · 0 reversals · 150 m"
  expect text_of(tab, ".afterwards li")
    == "Locomotive 6 | Flat 7 | Van 8 | Van 11 | Van 12 | Van 13"
}

test "one wagon can be coupled on, and one Undo takes it back" {
  tab = open_tab("/")
  parked = places(tab)
  ask_to_couple_on(tab, "Harbor pilot, 46 m", "Cold store")
  tab.type("Wagons to leave", "The last 1, from Van 8")
  expect text_of(tab, ".summary") == "From Siding 1 · 3 reversals · 866 m"
  expect text_of(tab, ".coupling h3").ends_with("Uncouple between Flat 7 and Van 8")

  tab.click(leave_them)
  expect cars_of(tab, "Fish vans") == "8 | 11 | 12 | 13"
  expect tab.texts(css(".request option")).has("Harbor pilot, 32 m")

  tab.click("Undo")
  expect places(tab) == parked and tab.is_disabled("Undo")
  expect cars_of(tab, "Fish vans") == "11 | 12 | 13" and cars_of(tab, "Harbor pilot") == "6 | 7 | 8"
}

test "coupling on is off at first, and has no effect where it isn't offered" {
  tab = open_tab("/")
  tab.type("Destination", "East neck")
  expect not tab.is_visible(couple_on)
  tab.click("Deliver")
  expect not tab.is_checked(couple_on)
  tab.click(couple_on)
  expect text_of(tab, ".summary") == "From Siding 2 · 4 reversals · 834 m"
  expect text_of(tab, ".joined li") == "Flat 14 | Hopper 2 | Hopper 3 | Van 4 | Tank 5"

  tab.type("Destination", "Grain quay")
  expect not tab.is_visible(couple_on)
  expect text_of(tab, ".summary") == "From Siding 2 · 2 reversals · 944 m"

  // The Empty tanks are on the Harbor pilot's own track.
  tab.type("Train", "Harbor pilot, 46 m")
  tab.type("Destination", "Siding 1")
  expect not tab.is_visible(couple_on)
  expect text_of(tab, ".steps h3") == "Uncouple between Locomotive 6 and Flat 7"

  tab.type("Destination", "Cold store")
  expect tab.is_checked(couple_on)
}

test "the page says why wagons can't be coupled on, and gives no card" {
  tab = open_yard(harbor_with_vans_at(28))
  ask_to_couple_on(tab, "Harbor pilot, 46 m", "Cold store")
  expect text_of(tab, ".no-route p").ends_with("up to Fish vans, and the train needs 51 m.")
  expect tab.count(css(".move-card, .no-route li")) == 0

  tab.click("Locomotive")
  expect text_of(tab, ".warning")
    .starts_with("Wagons can't be coupled on if the locomotive arrives")
  expect tab.count(css(".move-card")) == 0
}

test "a Deliver that an older page saved doesn't couple on" {
  tab = open_yard(Example.oil_terminal.yard())
  tab.store(:local, "request", `{"train":1,"destination":2,"kind":"deliver","to_leave":2}`)
  tab.reload()
  expect text_of(tab, ".summary") == "From Arrival road · 1 reversal · 262 m"

  tab.click(couple_on)
  expect text_of(tab, ".summary") == "From Arrival road · 1 reversal · 267 m"
  expect text_of(tab, ".coupling h3").starts_with("Couple Tank 6 to Tank 7")
}

test "Play ends with the wagons coupled on, and the locomotive uncoupled" {
  set_time_limit(120s)
  tab = open_tab("/")
  ask_to_couple_on(tab, "Grain train, 69 m", "East neck")
  expect text_of(tab, ".flag").ends_with(" | 6 Couple | 7 Couple, uncouple")
  tab.type("Meters traveled", "833")
  expect cars_of(tab, "Spare flat") == "14" and cars_of(tab, "Grain train") == "1 | 5 | 4 | 3 | 2"
  expect text_of(tab, ".readout") == "Move 7 of 7 · Wagons first"

  tab.set_frame_rate(20)
  tab.click("Play")
  expect becomes_true(30s, () => tab.value("Meters traveled") == "834")
  expect cars_of(tab, "Spare flat") == "14 | 2 | 3 | 4 | 5" and cars_of(tab, "Grain train") == "1"
  expect text_of(tab, ".readout") == "Move 7 of 7 · Couple, uncouple"
  expect text_of(tab, ".coupling.current h3")
    == "Couple Hopper 2 to Flat 14 | Uncouple between Locomotive 1 and Tank 5"

  rehearsed = places(tab)
  tab.click(leave_them)
  expect places(tab) == rehearsed
}

test "the card draws clear of a switch after coupling, and with no room for that there's none" {
  tab = open_yard(with_vans(50, 12).yard)
  tab.click("Fetch")
  expect text_of(tab, ".summary") == "From Siding · 1 reversal · 115 m"
  expect text_of(tab, ".steps h3")
    == "Forward, 60 m | Couple Locomotive 1 to Van 3 | Wagons first, 5 m | Locomotive first, 50 m"
  expect text_of(tab, ".place") == "Do it on Neck. Don't change switch 1 under the train."
  expect text_of(tab, ".settings li") == "Switch 1 right, for Siding | Switch 1 left, for Quay"

  tab.store(:local, "yard", json.encode(with_vans(49, 12).yard))
  expect text_of(tab, ".no-route p") == "The train can reach the wagons, but can't take them there."
}

fn is_done(tab: BrowserTab) -> Bool {
  tab.is_visible("That job is done.") and tab.count(css(".move-card, .no-route, .way")) == 0
}

test "a Deliver is still done after a reload and in a second tab, until the foreman asks again" {
  tab = open_tab("/")
  ask_to_couple_on(tab, "Harbor pilot, 46 m", "Cold store")
  tab.type("Wagons to leave", "The last 1, from Van 8")
  tab.click(leave_them)
  tab.reload()
  expect is_done(tab) and is_done(open_tab("/"))

  tab.type("Destination", "Grain quay")
  tab.reload()
  expect text_of(tab, ".move-card h2") == "Harbor pilot: deliver 1 wagon to Grain quay"
}

test "so is a Fetch" {
  tab = open_tab("/")
  tab.click("Fetch")
  tab.type("Wagons to fetch", "Fish vans, on Cold store")
  tab.type("Destination", "Quay lead")
  tab.click(park_it)
  tab.reload()
  expect is_done(tab)
}

fn choose_any(tab: BrowserTab, field: Str, selector: Str, edit rng: random.Rng) {
  options = tab.texts(css(selector))
  tab.type(field, options[rng.below(options.size)])
}

test "whatever is asked for, done or undone, every tab gives the same answer, even once reloaded" {
  set_time_limit(180s)
  var rng = random.new(each(0..4)), jobs_done = 0
  tabs = [open_tab("/"), open_tab("/")]
  tabs[0].click("Deliver")
  for _ in 0..40 {
    (tab, other) = if rng.below(4) == 0 { (tabs[1], tabs[0]) } else { (tabs[0], tabs[1]) }
    match rng.below(8) {
      0..=5 if tab.count(css(".done")) > 0 => {
        is_move = text_of(tab, "[aria-pressed=true]").starts_with("Move")
        tab.click(css(".done"))
        expect is_done(tab) != is_move
        if not is_move { jobs_done += 1 }
      }
      0 | 1 if tab.is_enabled("Undo") => tab.click("Undo")
      2 if tab.is_enabled("Redo") => tab.click("Redo")
      3 | 6 => tab.click(["Move", "Deliver", "Deliver", "Fetch"][rng.below(4)])
      4 => choose_any(tab, "Train", ".request > label:first-of-type option", edit rng)
      else => choose_any(tab, "Destination", "optgroup option", edit rng)
    }

    if rng.below(3) == 0 { other.reload() }
    expect text_of(other, ".side-panel") == text_of(tab, ".side-panel")
  }

  expect jobs_done > 0
}

test "a job that's done gives way to a change in the yard, from any tab" {
  (tab, other) = (open_tab("/"), open_tab("/"))
  ask_to_couple_on(tab, "Harbor pilot, 46 m", "Cold store")
  tab.type("Wagons to leave", "The last 1, from Van 8")
  tab.click(leave_them)
  expect is_done(other)

  drag(other, (45.0, 11.0), (42.0, 11.0))
  tab.reload()
  expect not is_done(tab) and not is_done(other)
}

test "a job is said to be done even if the storage is too full to save it" {
  tab = open_tab("/")
  tab.set_storage_full(true)
  tab.click("Deliver")
  tab.click(leave_them)
  expect is_done(tab) and text_of(tab, "[aria-pressed=true]") == "Deliver | Wagons"
}

test "Undo brings back the card of a job that's done, and Redo says again that it's done" {
  tab = open_tab("/")
  tab.click("Deliver")
  tab.type("Destination", "Grain quay")
  tab.click(leave_them)
  tab.click("Undo")
  expect text_of(tab, ".summary") == "From Siding 2 · 2 reversals · 944 m"
  tab.click("Redo")
  expect is_done(tab)
  tab.click("Deliver")
  expect tab.is_visible("This train has no wagons to deliver.")
}
