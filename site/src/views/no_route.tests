// What the page says when there's no route. The cases are the owner's.
import test_tabs { css, open_tab }
import /site/src/model/sketch { Sketch }
import /site/src/routing/yards { harbor_with_spur, with_van_train }
import ./steps { open_yard, text_of }

with test_tabs

test "two remedies are offered as a choice, and one by itself" {
  uncouple =
    "Uncouple 2 wagons from the rear and clear them off Siding 2, to make the train 42 m long."
  tab = open_tab("/")
  tab.type("Destination", "Cold store")
  expect text_of(tab, ".no-route h3") == "Either of these would open one"
  expect text_of(tab, ".no-route li") == "Clear Fish vans off Cold store. | {uncouple}"

  tab.type("Destination", "Container quay")
  tab.click("Wagons")
  expect text_of(tab, ".no-route h3") == "This would open one"
  expect text_of(tab, ".no-route li") == uncouple
}

test "a Fetch that parked wagons hinder may be opened by clearing them, or by a shorter train" {
  tab = open_tab("/")
  tab.click("Fetch")
  tab.type("Train", "Harbor pilot, 46 m")
  tab.type("Wagons to fetch", "Fish vans, on Cold store")
  tab.type("Destination", "West neck")
  expect text_of(tab, ".no-route p")
    == "The train can reach the wagons, but can't take them there. Parked vehicles are in the way, or leave too little room."
  expect tab.texts(css(".no-route li")) == [
    "Clear Spare flat off East neck.",
    "Leave 2 wagons from the rear standing on Siding 1, to make the train 12 m long.",
  ]
}

test "if clearing either of two cuts would open a route, one remedy names both" {
  var sketch = Sketch("Test")
  sketch.track("Arrival", (0, 0), (10, 0), 100)
  sketch.track("Main", (10, 0), (20, 0), 100)
  sketch.track("Quay", (20, 0), (30, 0), 100)
  sketch.track("Bypass", (10, 0), (15, 3), 50)
  sketch.track("Return", (15, 3), (20, 0), 50)
  sketch.cut("Train", [:locomotive, :van], "Arrival", 10)
  sketch.cut("Red van", [:van], "Main", 43)
  sketch.cut("Blue van", [:van], "Bypass", 18)
  expect text_of(open_yard(sketch.yard), ".no-route li")
    == "Clear Red van off Main or Blue van off Bypass."
}

test "a Deliver that's asked for locomotive first says if only the wagons can lead" {
  tab = open_yard(with_van_train().yard)
  tab.click("Deliver")
  tab.click("Locomotive")
  expect text_of(tab, ".no-route p")
    == "The train can get there, but only with its wagons first. There's nowhere for the locomotive to run round its wagons."
}

test "a lone locomotive that can't reach the wagons to fetch is given no remedy" {
  var sketch = Sketch("Test")
  sketch.track("Siding", (0, 0), (10, 0), 100)
  sketch.track("Quay", (10, 0), (20, 0), 100)
  sketch.track("Island", (0, 5), (10, 5), 100)
  sketch.cut("Train", [:locomotive], "Siding", 10)
  sketch.cut("Van", [:van], "Island", 40)
  tab = open_yard(sketch.yard)
  tab.click("Fetch")
  expect text_of(tab, ".no-route p") == "The train can't reach the wagons."
  expect tab.count(css(".no-route h3, .no-route li")) == 0
}

test "the page says which part of a job can't be done" {
  tab = open_yard(harbor_with_spur(21))
  tab.click("Deliver")
  expect text_of(tab, ".no-route p")
    .ends_with("There's nowhere for the locomotive to run round its wagons.")

  tab.click("Fetch")
  tab.type("Wagons to fetch", "Fish vans, on Cold store")
  expect text_of(tab, ".no-route p")
    .starts_with("The train can reach the wagons, but can't take them there.")
  tab.type("Destination", "Quay lead")
  expect text_of(tab, ".summary") == "From Siding 2 · 2 reversals · 987 m"
  expect text_of(tab, ".place") == "Do it on Cold store. Don't change switch 8 under the train."
}
