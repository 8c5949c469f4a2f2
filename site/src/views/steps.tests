// Steps that the page's tests share.
import json
import test_tabs { BrowserTab, css, open_blank_tab, open_tab }
import /site/src/model/yard { Yard }

// Opens the page in a browser that already has this text in its storage.
pub fn open_with(key: Str, text: Str) -> BrowserTab {
  tab = open_blank_tab()
  tab.store(:local, key, text)
  tab.visit("/")
  tab
}

pub fn open_yard(yard: Yard) -> BrowserTab { open_with("yard", json.encode(yard)) }

pub fn open_editor() -> BrowserTab {
  tab = open_tab("/")
  tab.click("Edit the yard")
  tab
}

pub fn enter(tab: BrowserTab, field: Str, text: Str) {
  tab.type(field, text)
  tab.press("enter")
}

// The summary of the move card, or else why there's none.
pub fn answer(tab: BrowserTab) -> Text {
  tab.click("Plan a move")
  text = tab.texts(css(".summary, .no-route p")).join("")
  tab.click("Edit the yard")
  text
}

// Places are in grid squares.
pub fn aim_at(tab: BrowserTab, x: F64, y: F64) {
  tab.point_at(css("#schematic"), x * 20.0, y * 20.0)
}

pub fn click_at(tab: BrowserTab, x: F64, y: F64) {
  aim_at(tab, x, y)
  tab.pointer_down()
  tab.pointer_up()
}

// Leaves the button down.
pub fn pull(tab: BrowserTab, from: (F64, F64), to: (F64, F64)) {
  aim_at(tab, from.0, from.1)
  tab.pointer_down()
  aim_at(tab, to.0, to.1)
}

pub fn drag(tab: BrowserTab, from: (F64, F64), to: (F64, F64)) {
  pull(tab, from, to)
  tab.pointer_up()
}

pub fn press_button(tab: BrowserTab, label: Str) {
  tab.focus(label)
  tab.press("enter")
}

pub fn open_file(tab: BrowserTab, text: Str) {
  tab.add_file("yard.json", "application/json", text.bytes)
  tab.drop_files(css(".board"), ["yard.json"])
}

pub fn text_of(tab: BrowserTab, selector: Str) -> Text { tab.texts(css(selector)).join(" | ") }

pub const leave_them = "Mark as done, and leave the wagons there"
pub const park_it = "Mark as done, and park the train there"
pub const couple_on = "Couple on to what's there"

pub fn ask_to_couple_on(tab: BrowserTab, train: Str, destination: Str) {
  tab.click("Deliver")
  tab.type("Train", train)
  tab.type("Destination", destination)
  tab.click(couple_on)
}

pub fn cars_of(tab: BrowserTab, name: Str) -> Text { text_of(tab, "[data-name='{name}'] text") }

// Where each of North Harbor's 14 vehicles is drawn, in order of number.
pub fn places(tab: BrowserTab) -> List<Text> {
  List.filled_by(14, n => tab.attribute(css(".car text", text: "{n + 1}"), "transform") else "")
}
