import test_tabs { css, open_tab }
import /site/src/model/examples { Example }
import /site/src/views/steps { aim_at, enter, open_editor, press_button, pull }

with test_tabs

test "a track can be laid, removed and brought back with the keys alone" {
  tab = open_tab("/")
  tab.click("New")
  tab.click("Empty yard")
  tab.focus(css("#schematic"))
  for key in ["left", "enter", "right", "right", "right", "enter", "escape"] { tab.press(key) }
  expect tab.texts(css(".caption")) == ["Track 1 30 m"] and tab.count(css(".chalk")) == 0
  tab.press("delete")
  expect tab.count(css(".rail")) == 0
  tab.press("ctrl+z")
  expect tab.count(css(".rail")) == 1
}

test "Escape ends a drag, even if the pointer goes on moving" {
  tab = open_tab("/")
  pull(tab, (45.0, 11.0), (42.0, 11.0))
  expect tab.count(css(".no-route")) == 1
  tab.press("escape")
  aim_at(tab, 41.0, 11.0)
  tab.pointer_up()
  expect tab.count(css(".no-route")) == 0 and tab.is_disabled("Undo")
}

test "keys that are typed in a field aren't shortcuts" {
  tab = open_tab("/")
  tab.press("s")
  tab.click("Gate")
  tab.type("Name", "mwl")
  for key in ["delete", "enter"] { tab.press(key) }
  expect tab.texts(css(".caption")).has("mwl 50 m")
}

test "the help opens and closes" {
  tab = open_tab("/")
  tab.click("Help")
  expect tab.is_visible("Right branch")
  tab.click("Close")
  expect not tab.is_visible("Right branch")
}

test "wagons that stand between the cursor's stops can be chosen and moved with the keys alone" {
  // The cursor stops every 105 m along the neck, and the flat is 80 to 100 m along it.
  tab = open_editor()
  enter(tab, "Length of East neck", "945")
  press_button(tab, "East neck")
  press_button(tab, "Spare flat")
  tab.type("Track", "Turning spur")
  expect tab.texts(css(".side-panel h2")) == ["Wagons of 20 m, on Turning spur"]
  expect tab.value("Meters from the bottom end") == "40"
}

test "the end of a track can be moved with the keys alone, but not onto another" {
  tab = open_editor()
  press_button(tab, "West neck")
  press_button(tab, "Buffer stop at the left end")
  enter(tab, "Column", "9")
  expect tab.has_text(css(".toast"), "Another track already ends there.")
  enter(tab, "Column", "-4")
  enter(tab, "Row", "12")
  expect tab.attribute(css(".glow.selected"), "d") == "M-80 240h0"
}

test "the side panel leads to every point and cut, and has the fields that stand in for a drag" {
  set_time_limit(180s)
  yard = Example.oil_terminal.yard()
  tab = open_tab("/")
  tab.click("New")
  tab.click("Oil Terminal")
  tab.click("Edit the yard")

  var spots = Set<Text>(), names = Set<Text>()
  for _, track in yard.tracks {
    press_button(tab, track.name)
    labels = tab.texts(css(".neighbors button"))
    press_button(tab, "Whole yard")
    for label in labels {
      press_button(tab, track.name)
      press_button(tab, label)
      if tab.is_visible("Turn around") {
        _ = names.add("{tab.value("Name")} {tab.value("Track")}")
      } else {
        _ = spots.add("{tab.value("Column")} {tab.value("Row")}")
      }

      press_button(tab, "Whole yard")
    }
  }

  expect spots == Set.of(yard.points.map((_, point) => "{point.spot.x} {point.spot.y}"))
  expect names == Set.of(yard.cuts.map((_, cut) => "{cut.name} {Int(cut.track)}"))
}
