// Fetch, as the foreman sees it. The cases are the owner's.
import json
import test_tabs { css, open_tab }
import /site/src/model/cut { Kind }
import /site/src/model/examples { Example }
import /site/src/routing/yards { one_switch, with_vans }
import ./steps { cars_of, click_at, leave_them, open_yard, park_it, text_of }

with test_tabs

test "a lone locomotive has nothing to deliver, and can fetch" {
  tab = open_tab("/")
  tab.click("Deliver")
  tab.click(leave_them)
  tab.type("Destination", "Grain quay")
  expect tab.is_visible("This train has no wagons to deliver.")

  tab.click("Fetch")
  tab.type("Wagons to fetch", "Fish vans, on Cold store")
  expect text_of(tab, ".summary") == "From Container quay · 1 reversal · 463 m"
  expect text_of(tab, ".coupling h3") == "Couple Locomotive 1 to Van 11"
  expect text_of(tab, ".arrives h3") == "The wagons arrive first, led by Van 13"
}

test "two tanks are left at the Oil quay, and fetched back without a move to couple" {
  tab = open_yard(Example.oil_terminal.yard())
  tab.click("Deliver")
  tab.type("Wagons to leave", "The last 2, from Tank 5")
  expect text_of(tab, ".summary") == "From Arrival road · 1 reversal · 425 m"
  tab.click(leave_them)

  tab.click("Fetch")
  tab.type("Wagons to fetch", "Wagons 1, on Oil quay")
  tab.type("Destination", "Arrival road")
  expect text_of(tab, ".summary") == "From Oil quay · 0 reversals · 670 m"
  expect text_of(tab, ".steps h3") == "Couple Tank 4 to Tank 5 | Locomotive first, 670 m"
  expect tab.is_visible("They're touching already.")
  expect text_of(tab, ".readout") == "Move 1 of 1 · Locomotive first"

  tab.click(park_it)
  expect text_of(tab, ".request option").starts_with("Fuel train, 78 m | ")
  expect cars_of(tab, "Fuel train") == "1 | 2 | 3 | 4 | 5 | 6"
}

test "the train, the wagons to fetch and the destination can be chosen on the schematic" {
  tab = open_tab("/")
  tab.click("Fetch")
  click_at(tab, 9.5, 17.0)
  expect tab.value("Wagons to fetch") == "4"
  for (x, y) in [(18.0, 7.0), (22.5, 7.0), (4.0, 11.0)] { click_at(tab, x, y) }
  expect text_of(tab, ".move-card h2") == "Harbor pilot: fetch Empty tanks to West neck"
  expect text_of(tab, ".summary") == "From Siding 1 · 0 reversals · 184 m"
  expect text_of(tab, ".afterwards li") == "Locomotive 6 | Flat 7 | Van 8 | Tank 10 | Tank 9"
  expect text_of(tab, ".warning").starts_with("The locomotive will be shut in")
}

test "a fetch is refused, with the reason, for the wagons' own track and for too many" {
  tab = open_yard(one_switch(900).yard)
  tab.click("Fetch")
  expect tab.is_visible("This yard has no wagons to fetch.")

  (count, track, reason) =
    each((38, "Quay", "more than 40 vehicles"), (37, "Neck", "on that track already"))
  var sketch = one_switch(900)
  sketch.cut("Vans", List.filled(count, Kind.van), "Neck", 300)
  tab.store(:local, "yard", json.encode(sketch.yard))
  tab.type("Destination", track)
  expect text_of(tab, ".warning").contains(reason) and tab.count(css(".move-card")) == 0
}

test "the card draws clear of a switch after coupling, and with no room for that there's none" {
  tab = open_yard(with_vans(50, 12).yard)
  tab.click("Fetch")
  expect text_of(tab, ".summary") == "From Siding · 1 reversal · 115 m"
  expect text_of(tab, ".steps h3")
    == "Forward, 60 m | Couple Locomotive 1 to Van 3 | Wagons first, 5 m | Locomotive first, 50 m"
  expect text_of(tab, ".place") == "Do it on Neck. Don't change switch 1 under the train."
  expect text_of(tab, ".settings li") == "Switch 1 right, for Siding | Switch 1 left, for Quay"

  tab.store(:local, "yard", json.encode(with_vans(49, 12).yard))
  expect text_of(tab, ".no-route p") == "The train can reach the wagons, but can't take them there."
}
