import test_tabs { css, open_tab }
import ./steps { answer, click_at, drag, enter, open_editor }

with test_tabs

test "a track that's dragged between two others cuts a switch into each, and saves reversals" {
  tab = open_editor()
  tab.click("Lay track")
  drag(tab, (13.0, 11.0), (20.0, 17.0))
  expect tab.count(css(".switch")) == 10 and tab.count(css(".chalk")) == 0
  enter(tab, "Length in meters", "100")

  // After 190 m to the West neck, it goes 5 + 46 + 100 + 25 + 90 + 74.
  expect answer(tab) == "From Siding 2 · 1 reversal · 530 m"
}

test "clicks lay one track after another, until the same spot is clicked again" {
  tab = open_editor()
  tab.click("Lay track")
  for x in [33.0, 38.0, 44.0, 44.0] { click_at(tab, x, 3.0) }
  expect tab.texts(css(".caption"))[18..] == ["Track 1 50 m", "Track 2 60 m"]
  expect tab.count(css(".chalk")) == 0
}

test "a track that's half laid is dropped with the tool" {
  tab = open_editor()
  tab.click("Lay track")
  click_at(tab, 33.0, 3.0)
  expect tab.count(css(".chalk")) == 1
  tab.click("Select")
  tab.click("Lay track")
  click_at(tab, 38.0, 3.0)
  expect tab.count(css(".rail")) == 18
}

test "a track that's refused leaves no half-made switch" {
  tab = open_editor()
  tab.click("Lay track")
  drag(tab, (15.0, 11.0), (10.0, 17.0))
  expect tab.has_text(css(".toast"), "Vehicles are standing there.")
  expect tab.count(css(".rail")) == 18 and tab.is_disabled("Undo")
}

test "a wagon that's parked on the line blocks it" {
  tab = open_editor()
  tab.click("Park wagon")
  click_at(tab, 38.0, 3.0)
  expect tab.has_text(css(".toast"), "Vehicles go on a track.")
  click_at(tab, 15.0, 11.0)
  tab.click("Plan a move")
  expect tab.texts(css(".no-route li")) == ["Clear Wagons 1 off Harbor line."]
}

test "a spur off the Loading rack leaves the loop whole, whichever way it's dragged" {
  (from, to) = each(((39.0, 7.0), (44.0, 7.0)), ((44.0, 7.0), (39.0, 7.0)))
  tab = open_tab("/")
  tab.click("New")
  tab.click("Oil Terminal")
  tab.click("Locomotive")
  tab.click("Zoom out")
  expect answer(tab) == "From Arrival road · 0 reversals · 715 m"

  tab.click("Lay track")
  drag(tab, from, to)
  expect answer(tab) == "From Arrival road · 0 reversals · 715 m"

  // Track 1 is the rest of the rack, and Track 2 is the spur.
  tab.click("Select")
  click_at(tab, 39.0, 7.0)
  expect tab.texts(css(".branches li")).any(line => line.starts_with("Track 2 is the"))
}

test "a spur that leans to the right off the Harbor line has the line's left part as its toe" {
  tab = open_editor()
  tab.click("Lay track")
  drag(tab, (15.0, 11.0), (20.0, 14.0))
  expect answer(tab) == "From Siding 2 · 3 reversals · 977 m"
  click_at(tab, 15.0, 11.0)
  expect tab.texts(css(".branches li"))
    == ["Track 1 is the left branch.", "Track 2 is the right branch."]
}
