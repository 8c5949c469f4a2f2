import test_tabs { css }
import ./steps { answer, click_at, drag, enter, open_editor }

with test_tabs

test "a track that's dragged between two others cuts a switch into each, and saves reversals" {
  tab = open_editor()
  tab.click("Lay track")
  drag(tab, (13.0, 11.0), (20.0, 17.0))
  expect tab.count(css(".switch")) == 10 and tab.count(css(".chalk")) == 0
  enter(tab, "Length in meters", "100")

  // After 190 m to the West neck, it goes 5 + 46 + 100 + 25 + 90 + 74.
  expect answer(tab) == "From Siding 2 · 1 reversal · 530 m"
}

test "clicks lay one track after another, until the same spot is clicked again" {
  tab = open_editor()
  tab.click("Lay track")
  for x in [33.0, 38.0, 44.0, 44.0] { click_at(tab, x, 3.0) }
  expect tab.texts(css(".caption"))[18..] == ["Track 1 50 m", "Track 2 60 m"]
  expect tab.count(css(".chalk")) == 0
}

test "a track that's half laid is dropped with the tool" {
  tab = open_editor()
  tab.click("Lay track")
  click_at(tab, 33.0, 3.0)
  expect tab.count(css(".chalk")) == 1
  tab.click("Select")
  tab.click("Lay track")
  click_at(tab, 38.0, 3.0)
  expect tab.count(css(".rail")) == 18
}

test "a track that's refused leaves no half-made switch" {
  tab = open_editor()
  tab.click("Lay track")
  drag(tab, (15.0, 11.0), (10.0, 17.0))
  expect tab.has_text(css(".toast"), "Vehicles are standing there.")
  expect tab.count(css(".rail")) == 18 and tab.is_disabled("Undo")
}

test "a wagon that's parked on the line blocks it" {
  tab = open_editor()
  tab.click("Park wagon")
  click_at(tab, 38.0, 3.0)
  expect tab.has_text(css(".toast"), "Vehicles go on a track.")
  click_at(tab, 15.0, 11.0)
  tab.click("Plan a move")
  expect tab.texts(css(".no-route li")) == ["Clear Wagons 1 off Harbor line."]
}
