import test_tabs { css, open_tab }
import /site/src/views/steps { aim_at, pull }

with test_tabs

test "a track can be laid, removed and brought back with the keys alone" {
  tab = open_tab("/")
  tab.click("New")
  tab.click("Empty yard")
  tab.focus(css("#schematic"))
  for key in ["left", "enter", "right", "right", "right", "enter", "escape"] { tab.press(key) }
  expect tab.texts(css(".caption")) == ["Track 1 30 m"] and tab.count(css(".chalk")) == 0
  tab.press("delete")
  expect tab.count(css(".rail")) == 0
  tab.press("ctrl+z")
  expect tab.count(css(".rail")) == 1
}

test "Escape ends a drag, even if the pointer goes on moving" {
  tab = open_tab("/")
  pull(tab, (45.0, 11.0), (42.0, 11.0))
  expect tab.count(css(".no-route")) == 1
  tab.press("escape")
  aim_at(tab, 41.0, 11.0)
  tab.pointer_up()
  expect tab.count(css(".no-route")) == 0 and tab.is_disabled("Undo")
}

test "keys that are typed in a field aren't shortcuts" {
  tab = open_tab("/")
  tab.press("s")
  tab.click("Gate")
  tab.type("Name", "mwl")
  for key in ["delete", "enter"] { tab.press(key) }
  expect tab.texts(css(".caption")).has("mwl 50 m")
}

test "the help opens and closes" {
  tab = open_tab("/")
  tab.click("Help")
  expect tab.is_visible("Right branch")
  tab.click("Close")
  expect not tab.is_visible("Right branch")
}
