import json
import test_tabs { css, open_tab }
import /site/src/model/examples { Example }
import /site/src/model/sketch { track_named }
import /site/src/model/track { Point, Track }
import /site/src/routing/yards { with_van_train }
import ./steps { open_with, open_yard, text_of }

with test_tabs

test "the card for the grain train matches a route that was worked out by hand" {
  tab = open_tab("/")
  expect tab.texts(css(".move-card h2")) == ["Grain train to Container quay"]
  tab.type("Destination", "Grain quay")

  // The train is 69 m long, so its head stops 74 m past a point. It goes 66 + 50 + 74, then
  // 5 + 150 + 100 + 50 + 74, and then 5 + 160 + 50 + 70 + 74.
  expect tab.texts(css(".steps h3"))
    == ["Wagons first, 190 m", "Locomotive first, 379 m", "Wagons first, 359 m"]
  expect tab.texts(css(".summary")) == ["From Siding 2 · 2 reversals · 928 m"]
  expect tab.texts(css(".settings li")) == [
    "Switch 2 left, for Siding 2",
    "Switch 1 left, for Ladder",
    "Switch 1 right, for Harbor line",
    "Switch 3 right, for Middle road",
    "Switch 5 left, for Middle road",
    "Switch 6 right, for Gate",
    "Switch 6 left, for Quay lead",
    "Switch 7 left, for Quay lead",
    "Switch 8 left, for West ramp",
  ]
  expect tab.texts(css(".stop")) == [
    "Stop on West neck, tail 5 m past switch 1. Reverse.",
    "Stop on East neck, tail 5 m past switch 6. Reverse.",
    "Stop on Grain quay, tail 5 m past the joint.",
  ]
  expect tab.texts(css(".room")) == [
    "Needs 79 m, and has 100 m up to the buffer stop.",
    "Needs 79 m, and has 80 m up to Spare flat.",
    "Needs 79 m, and has 95 m up to the buffer stop.",
  ]
}

test "the card says which end arrives first, and the wagons keep their order" {
  tab = open_tab("/")
  coupled: List<Text> = ["Locomotive 1", "Hopper 2", "Hopper 3", "Van 4", "Tank 5"]
  expect tab.texts(css(".arrives h3")) == ["The locomotive arrives first"]
  expect tab.texts(css(".arrives li")) == coupled

  tab.type("Destination", "Grain quay")
  expect tab.texts(css(".arrives h3")) == ["The wagons arrive first, led by Tank 5"]
  expect tab.texts(css(".arrives li")).reversed() == coupled
}

test "a short train is turned on the triangle if the other end has to arrive first" {
  tab = open_tab("/")
  tab.type("Train", "Harbor pilot, 46 m")
  tab.type("Destination", "Grain quay")
  expect tab.texts(css(".arrives h3")) == ["The locomotive arrives first"]

  tab.click("Wagons")
  tab.reload()
  expect tab.texts(css(".arrives h3")) == ["The wagons arrive first, led by Van 8"]
  expect tab.texts(css(".stop"))[1] == "Stop on Turning spur, tail 5 m past switch 4. Reverse."
}

test "a train that's at its destination needs no card" {
  tab = open_tab("/")
  tab.type("Destination", "Siding 2")
  expect tab.is_visible("The train is standing at its destination.")
    and tab.count(css(".move-card")) == 0
}

test "with no route, the page says why and draws none" {
  tab = open_tab("/")
  tab.click("Wagons")
  expect tab.texts(css(".no-route p")) == ["It can get there, but only with its other end first."]
  expect tab.texts(css(".no-route li"))
    == ["Uncouple 2 wagons from the rear and clear them off Siding 2, to make the train 42 m long."]
  expect tab.count(css(".way")) == 0 and tab.is_disabled("Play")
  expect tab.attribute(css(".out-of-reach"), "d") == "M600 460L860 460"
}

test "the choices and the card don't depend on the order in which the yard keeps things" {
  set_time_limit(120s)
  harbor = Example.harbor.yard()

  // Taking a track out, with whatever goes with it, and putting it all back changes only that
  // order.
  var yard = copy harbor
  id = harbor.tracks.keys()[each(0..18)]
  yard.remove_track(id)
  for point_id, point in harbor.points {
    if not yard.points.has(point_id) { yard.put_point(point_id, Point { spot: point.spot }) }
  }

  yard.put_track(id, harbor.tracks[id])
  for point_id, point in harbor.points { yard.put_point(point_id, point) }
  for cut_id, cut in harbor.cuts { yard.put_cut(cut_id, cut) }
  expect yard == harbor

  tab = open_tab("/")
  shown = tab.texts(css(".request option, .move-card"))
  tab.store(:local, "yard", json.encode(yard))
  tab.reload()
  expect tab.texts(css(".request option, .move-card")) == shown
}

test "the card warns if the locomotive will be shut in" {
  tab = open_tab("/")
  expect tab.texts(css(".summary")) == ["From Siding 2 · 3 reversals · 977 m"]
  expect tab.texts(css(".move-card .warning"))
    == ["The locomotive will be shut in between its wagons and the buffer stop."]

  tab.type("Destination", "Grain quay")
  expect tab.count(css(".move-card .warning")) == 0
}

test "in a yard that has no quay, the page waits for a destination to be chosen" {
  var yard = with_van_train().yard
  quay = track_named(yard, "Quay")
  yard.put_track(quay, Track { ..yard.tracks[quay], is_quay: false })
  tab = open_yard(yard)
  expect tab.is_visible("This yard has no quay. Choose any track as the destination.")
  expect tab.attribute(css("option", text: "Choose a track"), "value") == ""
    and tab.value("Destination") == ""

  tab.type("Destination", "Quay")
  expect tab.texts(css(".summary")) == ["From Siding · 1 reversal · 145 m"]
}

test "a request that an older page saved is a Move" {
  tab = open_with("request", `{"train":2,"destination":18,"lead":"rear"}`)
  expect text_of(tab, ".move-card h2") == "Harbor pilot to Grain quay"
  expect text_of(tab, "[aria-pressed=true]") == "Move | Wagons"
}
