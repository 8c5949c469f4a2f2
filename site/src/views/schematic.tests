import test_tabs { css, open_tab }
import ./steps { aim_at, click_at, drag, open_editor, pull }

with test_tabs

test "a train and a destination can be chosen on the schematic" {
  tab = open_tab("/")
  click_at(tab, 18.0, 7.0)
  click_at(tab, 5.0, 23.0)
  expect tab.texts(css(".move-card h2")) == ["Harbor pilot to Grain quay"]

  // Wagons can't move by themselves, so a click on them chooses their track.
  click_at(tab, 9.5, 17.0)
  expect tab.texts(css(".no-route h2")) == ["No route to Cold store"]
}

test "a click finds its mark after a pan and a zoom, and a pan selects nothing" {
  tab = open_editor()
  drag(tab, (15.0, 11.0), (18.0, 13.0))
  expect tab.count(css(".glow.selected")) == 0
  tab.click("Zoom in")
  click_at(tab, 15.0, 11.0)
  expect tab.value("Name") == "Harbor line"
  expect tab.attribute(css(".glow.selected"), "d") == "M180 220L440 220"
  click_at(tab, 22.0, 12.0)
  expect tab.value("Number or name") == "3"
}

test "the route follows wagons as they're dragged, and the drag is one step to undo" {
  tab = open_tab("/")
  pull(tab, (9.5, 17.0), (10.5, 17.0))
  expect tab.texts(css(".room"))[2] == "Needs 79 m, and has 93 m up to Fish vans."
  aim_at(tab, 12.5, 17.0)
  tab.pointer_up()
  expect tab.texts(css(".stop"))[2].starts_with("Stop on Dock road and West ramp,")
  tab.click("Undo")
  expect tab.texts(css(".room"))[2] == "Needs 79 m, and has 103 m up to Fish vans."
  expect tab.is_disabled("Undo")
}

test "wagons can be carried to another track" {
  tab = open_tab("/")
  drag(tab, (45.0, 11.0), (6.0, 11.0))
  tab.reload()
  expect tab.texts(css(".no-route li"))[0] == "Clear Spare flat off West neck."
}

test "moving the end of a track changes its drawing, and not its length" {
  tab = open_editor()
  drag(tab, (0.0, 11.0), (4.0, 11.0))
  click_at(tab, 6.0, 11.0)
  expect tab.attribute(css(".glow.selected"), "d") == "M80 220L180 220"
  expect tab.value("Length in meters") == "100"
}

test "a second finger drops the wagons where they were" {
  tab = open_tab("/")
  tab.finger_down(css("#schematic"), 900.0, 220.0)
  tab.finger_move(css("#schematic"), 820.0, 220.0)
  expect tab.count(css(".no-route")) == 1
  tab.finger_down(css("#schematic"), 300.0, 280.0, finger: 2)
  tab.finger_up()
  tab.finger_up(finger: 2)
  expect tab.count(css(".no-route")) == 0 and tab.is_disabled("Undo")
}

test "a length that's been typed is kept when a finger chooses the next track" {
  tab = open_editor()
  tab.click("Gate")
  tab.type("Length in meters", "77")
  tab.finger_down(css("#schematic"), 300.0, 220.0)
  tab.finger_up()
  expect tab.value("Name") == "Harbor line"
  expect tab.texts(css(".caption")).has("Gate 77 m")
}
