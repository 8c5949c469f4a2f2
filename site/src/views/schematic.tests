import random
import test_tabs { BoundingBox, BrowserTab, css, open_tab }
import /site/src/model/examples { Example }
import /site/src/model/wiring
import /site/src/routing/random_yards { tangled_yard }
import ./steps { aim_at, click_at, drag, enter, open_editor, open_yard, pull, text_of }

with test_tabs

test "a train and a destination can be chosen on the schematic" {
  tab = open_tab("/")
  click_at(tab, 18.0, 7.0)
  click_at(tab, 5.0, 23.0)
  expect tab.texts(css(".move-card h2")) == ["Harbor pilot to Grain quay"]

  // Wagons can't move by themselves, so a click on them chooses their track.
  click_at(tab, 9.5, 17.0)
  expect tab.texts(css(".no-route h2")) == ["No route to Cold store"]
}

test "a click finds its mark after a pan and a zoom, and a pan selects nothing" {
  tab = open_editor()
  drag(tab, (15.0, 11.0), (18.0, 13.0))
  expect tab.count(css(".glow.selected")) == 0
  tab.click("Zoom in")
  click_at(tab, 15.0, 11.0)
  expect tab.value("Name") == "Harbor line"
  expect tab.attribute(css(".glow.selected"), "d") == "M180 220L440 220"
  click_at(tab, 22.0, 12.0)
  expect tab.value("Number or name") == "3"
}

test "the route follows wagons as they're dragged, and the drag is one step to undo" {
  tab = open_tab("/")
  pull(tab, (9.5, 17.0), (10.5, 17.0))
  expect tab.texts(css(".room"))[2] == "Needs 79 m, and has 93 m up to Fish vans."
  aim_at(tab, 12.5, 17.0)
  tab.pointer_up()
  expect tab.texts(css(".stop"))[2].starts_with("Stop on Dock road and West ramp,")
  tab.click("Undo")
  expect tab.texts(css(".room"))[2] == "Needs 79 m, and has 103 m up to Fish vans."
  expect tab.is_disabled("Undo")
}

test "wagons can be carried to another track" {
  tab = open_tab("/")
  drag(tab, (45.0, 11.0), (6.0, 11.0))
  tab.reload()
  expect tab.texts(css(".no-route li"))[0] == "Clear Spare flat off West neck."
}

test "moving the end of a track changes its drawing, and not its length" {
  tab = open_editor()
  drag(tab, (0.0, 11.0), (4.0, 11.0))
  click_at(tab, 6.0, 11.0)
  expect tab.attribute(css(".glow.selected"), "d") == "M80 220L180 220"
  expect tab.value("Length in meters") == "100"
}

test "a second finger drops the wagons where they were" {
  tab = open_tab("/")
  tab.finger_down(css("#schematic"), 900.0, 220.0)
  tab.finger_move(css("#schematic"), 820.0, 220.0)
  expect tab.count(css(".no-route")) == 1
  tab.finger_down(css("#schematic"), 300.0, 280.0, finger: 2)
  tab.finger_up()
  tab.finger_up(finger: 2)
  expect tab.count(css(".no-route")) == 0 and tab.is_disabled("Undo")
}

test "a length that's been typed is kept when a finger chooses the next track" {
  tab = open_editor()
  tab.click("Gate")
  tab.type("Length in meters", "77")
  tab.finger_down(css("#schematic"), 300.0, 220.0)
  tab.finger_up()
  expect tab.value("Name") == "Harbor line"
  expect tab.texts(css(".caption")).has("Gate 77 m")
}

// Presses at one place and lets go at another, which may be the same.
fn stroke(tab: BrowserTab, is_finger: Bool, from: (F64, F64), to: (F64, F64)) {
  if not is_finger { return drag(tab, from, to) }
  tab.finger_down(css("#schematic"), from.0 * 20.0, from.1 * 20.0)
  if from != to { tab.finger_move(css("#schematic"), to.0 * 20.0, to.1 * 20.0) }
  tab.finger_up()
}

test "what's typed in any form is saved, whatever is done next on the schematic" {
  set_time_limit(180s)
  (place, field, entry, saved) = each(
    ((40.0, 3.0), "Yard name", "Mine", `"name":"Mine"`),
    ((34.0, 11.0), "Length in meters", "77", `"length":77`),
    ((22.0, 12.0), "Number or name", "W3", `"name":"W3"`),
    ((9.5, 17.0), "Meters from the left end", "7", `"offset":7,`),
  )
  (tool, from, to) = each(
    ("Select", (15.0, 11.0), (15.0, 11.0)),
    ("Lay track", (33.0, 3.0), (38.0, 3.0)),
    ("Park wagon", (15.0, 11.0), (15.0, 11.0)),
  )
  tab = open_editor()
  click_at(tab, place.0, place.1)
  tab.click(tool)
  tab.type(field, entry)
  stroke(tab, each(false, true), from, to)
  expect (tab.stored(:local, "yard") else "").contains(saved)
}

// The names as the browser has drawn them are tall enough, and overlap neither each other nor a
// flag.
fn expect_legible(tab: BrowserTab) {
  // The box of a line of 9-pixel type is over 10 pixels high.
  lines = tab.bounding_boxes(css(".caption text, .switch text"))
  expect lines.size > 0 and lines.all(line => line.height > 10.0)

  boxes = tab.bounding_boxes(css(".caption text, .switch, .flag rect"))
  for i, box in boxes { expect not boxes[..i].any(other => box.overlaps(other)) }
}

test "on a phone, the names are large enough to read, and the route's switches are among them" {
  set_time_limit(120s)
  tab = open_tab("/")
  tab.resize(390, 800)
  expect_legible(tab)
  expect ["1", "6", "7"].all(number => tab.texts(css(".switch")).has(number))
  expect tab.count(css(".caption text")) < 2 * 18

  tab.click("Deliver")
  expect_legible(tab)
  for _ in 0..3 { tab.click("Zoom in") }
  expect_legible(tab)
  expect tab.count(css(".caption text")) == 2 * 18
}

fn expect_vehicles_in_sight(tab: BrowserTab) {
  (cars, names) =
    (tab.bounding_boxes(css(".car")), tab.bounding_boxes(css(".caption text, .switch")))
  expect cars.size == 14 and names.size > 10
  for name in names { expect not cars.any(car => name.overlaps(car)) }
}

test "on a phone, no name covers a parked vehicle, nor wagons that wait for a run-round" {
  set_time_limit(120s)
  tab = open_tab("/")
  tab.resize(390, 800)
  expect tab.texts(css(".move-card h2")) == ["Grain train to Container quay"]
  expect_vehicles_in_sight(tab)
  expect ["1", "6", "7"].all(number => tab.texts(css(".switch")).has(number))

  tab.click("Deliver")
  tab.click("Show move 3")
  expect_vehicles_in_sight(tab)
  tab.click("Mark as done, and leave the wagons there")
  expect_vehicles_in_sight(tab)
}

test "names don't overlap in a crowded yard, or with the widest letters, in any window" {
  set_time_limit(180s)
  var wide = Example.harbor.yard()
  for id in wide.track_ids() {
    wiring.rename_track(edit wide, id, "{["W", "@", "港", "Щ"][Int(id) % 4].repeat(12)}{Int(id)}")
  }

  tab = open_yard(if each(false, true) { wide } else { tangled_yard(1, 100, false) })
  for (width, height) in [(320, 640), (844, 390), (1300, 900)] {
    tab.resize(width, height)
    expect_legible(tab)
  }
}

test "tapping a track's name makes it the destination" {
  set_time_limit(180s)
  tab = open_tab("/")
  tab.resize(each(390, 1300), 900)
  names = tab.texts(css(".caption > text"))
  expect ["Quay lead", "Cold store", "East ramp"].all(name => names.has(name))

  for name in names {
    tab.tap(css(".caption > text", text: name))
    expect (name, tab.value("Destination"))
      == (name, tab.attribute(css("option", text: name), "value") else "")

    // The names make way for each route, so this puts them back.
    tab.type("Destination", "Container quay")
  }
}

test "in the editor, tapping a name opens that track's or switch's form" {
  tab = open_editor()
  tab.resize(each(390, 1300), 900)
  tab.tap(css(".caption > text", text: "Quay lead"))
  expect tab.value("Name") == "Quay lead"
  tab.tap(css(".switch text", text: "7"))
  expect tab.value("Number or name") == "7"
}

// Taps a place on each of these words as the browser has drawn them, unless it's out of view or
// under a button. The field has to show the name that they go with.
fn tap_each(tab: BrowserTab, words: Str, names: Str, field: Str, edit rng: random.Rng) -> Int {
  if tab.count(css(words)) == 0 { return 0 }

  var taps = 0
  (frame, view) = (tab.bounding_box(css(".schematic")), tab.bounding_box(css("#schematic")))
  (expected, buttons) = (tab.texts(css(names)), tab.bounding_boxes(css(".schematic button")))
  for i, box in tab.bounding_boxes(css(words)) {
    x = box.x + box.width * (0.05 + 0.9 * rng.float())
    y = box.y + box.height * (0.1 + 0.8 * rng.float())
    finger = BoundingBox { x: x - 8.0, y: y - 8.0, width: 16.0, height: 16.0 }
    is_in_view = view.x < x < view.x + view.width and view.y < y < view.y + view.height
    if not is_in_view or buttons.any(button => button.overlaps(finger)) { continue }

    tab.finger_down(css(".schematic"), x - frame.x, y - frame.y)
    tab.finger_up()
    expect tab.value(field) == expected[i]
    taps += 1
  }

  taps
}

test "any part of any name or length chooses its own track or switch, at any width and zoom" {
  set_time_limit(180s)
  yards = Example.all.map(it => it.yard()) + [tangled_yard(1, 100, false)]
  var rng = random.new(1), taps = 0
  tab = open_yard(yards[each(0..4)])
  tab.resize(each(390, 1300), 900)
  tab.click("Edit the yard")
  for _ in 0..2 {
    taps += tap_each(tab, ".caption > text", ".caption > text", "Name", edit rng)
      + tap_each(tab, ".length text", ".caption:has(.length) > text", "Name", edit rng)
      + tap_each(tab, ".switch text", ".switch text", "Number or name", edit rng)
    tab.click("Zoom in")
  }

  expect taps >= 15
}

test "a switch's number chooses no track while a move is being planned" {
  tab = open_tab("/")
  tab.tap(css(".switch text", text: "7"))
  expect tab.texts(css(".move-card h2")) == ["Grain train to Container quay"]
}

test "the space between a name and its length chooses their track" {
  tab = open_editor()
  (frame, name) = (
    tab.bounding_box(css(".schematic")),
    tab.bounding_box(css(".caption > text", text: "East ramp")),
  )
  tab.point_at(css(".schematic"), name.x + name.width + 1.5 - frame.x, name.y + 7.0 - frame.y)
  tab.pointer_down()
  tab.pointer_up()
  expect tab.value("Name") == "East ramp"
}

test "a wagon is parked on the rails under a name, and not on the track that it names" {
  tab = open_editor()
  tab.resize(390, 900)
  tab.click("Park wagon")
  tab.tap(css(".caption > text", text: "Quay lead"))
  expect tab.value("Track") == tab.attribute(css("option", text: "East ramp"), "value")
}

test "the line by the yard's name follows the job while the yard is edited" {
  job = "Grain train: deliver 4 wagons to Container quay: 6 reversals"
  tab = open_tab("/")
  tab.click("Deliver")
  tab.click("Edit the yard")
  expect text_of(tab, ".cartouche p") == job
  enter(tab, "Length of Turning spur", "21")
  expect text_of(tab, ".cartouche p") == "No route at the moment"
  tab.click("Undo")
  expect text_of(tab, ".cartouche p") == job
}
