import test_tabs { css }
import ./steps { answer, click_at, enter, open_editor }

with test_tabs

const usual = "From Siding 2 · 3 reversals · 977 m"

test "a new length changes the route, is saved, and can be undone and redone" {
  tab = open_editor()
  enter(tab, "Length of West neck", "79")
  expect answer(tab) == usual
  enter(tab, "Length of West neck", "78")
  expect answer(tab) == "Switch 1 has 78 m to reverse in, and the train needs 79 m."
  tab.click("Undo")
  expect answer(tab) == usual
  tab.click("Redo")
  tab.reload()
  expect tab.texts(css(".caption")).has("West neck 78 m")
}

test "a length that's no good is turned down" {
  tab = open_editor()
  for entry in ["", "0", "long", "12000", "134"] {
    enter(tab, "Length of Siding 2", entry)
    tab.click("Yard name")
    expect tab.value("Length of Siding 2") == "140" and tab.is_disabled("Undo")
  }
}

test "a larger clearance calls for more room" {
  tab = open_editor()
  enter(tab, "Clearance in meters", "6")
  expect answer(tab) == "Parked vehicles are in the way, or leave too little room."
}

test "a track can be renamed, but not to a blank or to another's name" {
  tab = open_editor()
  tab.click("Gate")
  enter(tab, "Name", "ladder")
  expect tab.has_text(css(".toast"), "That name is taken.")
  enter(tab, "Name", "  ")
  expect tab.value("Name") == "Gate"
  enter(tab, "Name", " Customs ")
  tab.click("It runs along a quay")
  expect tab.texts(css(".caption")).has("Customs 50 m") and tab.count(css(".quay")) == 3
}

test "rewiring a switch changes which way trains can pass it" {
  tab = open_editor()
  tab.click("Ladder")
  tab.click("Switch 1")
  expect tab.texts(css(".branches li"))
    == ["Harbor line is the right branch.", "Ladder is the left branch."]
  tab.type("Toe", "Harbor line")
  expect answer(tab) == "From Siding 2 · 2 reversals · 898 m"
}

test "removing a track cuts the line" {
  tab = open_editor()
  tab.click("Gate")
  tab.click("Remove")
  expect answer(tab) == "The tracks don't lead there from the train."
}

test "an edit in another tab shows here, and can't be undone from here" {
  (first, second) = (open_editor(), open_editor())
  enter(first, "Length of Gate", "60")
  enter(second, "Length of Ladder", "55")
  expect answer(first) == "From Siding 2 · 3 reversals · 992 m" and first.is_disabled("Undo")
}

test "a joint can be closed" {
  tab = open_editor()
  click_at(tab, 30.0, 23.0)
  tab.click("Trains can run through")
  expect answer(tab) == "The tracks don't lead there from the train."
}

test "a track can't be given a name that would look like another's, or like none, on the card" {
  tab = open_editor()
  tab.click("Gate")
  enter(tab, "Name", each("West  neck", "West neck\u{a0}", "\u{a0}", "\u{200b}"))
  expect tab.value("Name") == "Gate"
}

test "removing a track that the route doesn't use leaves the card for the same quay" {
  tab = open_editor()
  tab.click("Turning spur")
  tab.click("Remove")
  tab.click("Plan a move")
  expect tab.texts(css(".move-card h2")) == ["Grain train to Container quay"]
}
