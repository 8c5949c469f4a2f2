import test_tabs { BrowserTab, css }
import ./steps { answer, click_at, enter, open_editor }

with test_tabs

fn open_grain_train() -> BrowserTab {
  tab = open_editor()
  click_at(tab, 22.0, 3.0)
  tab
}

test "a train that's made too long loses its route, until a wagon is removed" {
  tab = open_grain_train()
  enter(tab, "Length of Van 4", "16")
  expect tab.texts(css(".side-panel h2")) == ["Train of 71 m, on Siding 2"]
  expect answer(tab) == "Parked vehicles are in the way, or leave too little room."

  click_at(tab, 22.0, 3.0)
  tab.click("Remove Hopper 2")
  expect tab.texts(css(".plate")) == ["Locomotive 1", "Hopper 3", "Van 4", "Tank 5"]
  expect answer(tab).contains("3 reversals")
}

test "wagons can be added until the track is full" {
  tab = open_grain_train()
  for _ in 0..4 { tab.click("Add a flat") }
  expect tab.texts(css(".side-panel h2")) == ["Train of 129 m, on Siding 2"]
  expect tab.has_text(css(".toast"), "wouldn't fit")
}

test "the card follows the train's order, its place and the way that it faces" {
  tab = open_grain_train()
  tab.focus("Move Tank 5")
  for key in ["space", "up", "up", "up", "up", "space"] { tab.press(key) }
  tab.click("Turn around")
  enter(tab, "Meters from the left end", "6")
  tab.click("Plan a move")
  expect tab.texts(css(".arrives li"))
    == ["Van 4", "Hopper 3", "Hopper 2", "Tank 5", "Locomotive 1"]
  expect tab.texts(css(".steps h3"))[0] == "Locomotive first, 130 m"
}

test "wagons are a train just while they have a locomotive" {
  tab = open_grain_train()
  tab.click("Remove Locomotive 1")
  click_at(tab, 9.5, 17.0)
  tab.click("Add a locomotive")
  tab.click("Plan a move")
  expect tab.texts(css(".request label:first-of-type option"))
    == ["Harbor pilot, 46 m", "Fish vans, 54 m"]
}

test "a locomotive by itself goes forward or backward" {
  tab = open_grain_train()
  for wagon in ["Hopper 2", "Hopper 3", "Van 4", "Tank 5"] { tab.click("Remove {wagon}") }
  tab.click("Plan a move")

  // Its nose is still 135 m along the siding, so it goes 135 + 50 + 5.
  expect tab.texts(css(".steps h3"))[..2] == ["Backward, 190 m", "Forward, 322 m"]
  expect tab.texts(css(".arrives h3")) == ["The locomotive arrives front first"]
}

test "a train isn't moved to a track that can't hold it" {
  tab = open_grain_train()
  was = tab.value("Track")
  tab.type("Track", "Gate")
  expect tab.has_text(css(".toast"), "wouldn't fit")
  expect tab.value("Track") == was and tab.is_disabled("Undo")
}
