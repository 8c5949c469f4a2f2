import test_tabs { css, open_tab }

with test_tabs

test "the first visit shows the example harbor" {
  tab = open_tab("/")
  expect tab.count(css(".rail")) == 18 and tab.count(css(".buffer")) == 8
  expect tab.texts(css(".switch")).sorted() == ["1", "2", "3", "4", "5", "6", "7", "8"]
  expect tab.texts(css(".caption")).has("Grain quay 95 m")
}

test "parked wagons are drawn where they stand, in order" {
  // The Cold store starts at x = 100, with two units to a meter. The vans are 25 to 67 m along it.
  tab = open_tab("/")
  for (number, x) in [("11", 220), ("12", 192), ("13", 164)] {
    expect tab.attribute(css(".car text", text: number), "transform") == "translate({x} 340)"
  }
}

test "a locomotive's nose points away from its wagons" {
  tab = open_tab("/")
  place = tab.attribute(css("[data-name='Grain train'] .kind-locomotive g"), "transform") else ""
  expect place.ends_with("rotate(0.0)")
}

test "the page fits a phone" {
  tab = open_tab("/")
  tab.resize(360, 740)
  expect not tab.overflows_horizontally(css("html"))
  tab.click("Edit the yard")
  expect not tab.overflows_horizontally(css("html"))
}

test "a printout has the schematic and the card, and no controls" {
  tab = open_tab("/")
  expect tab.is_visible("Print") and tab.is_visible("Play")
  tab.set_printing(true)
  expect tab.is_visible(css("#schematic")) and tab.is_visible(css(".move-card"))
  expect not tab.is_visible("Print") and not tab.is_visible("Play")
}

test "the page says if the saved yard is damaged" {
  tab = open_tab("/")
  tab.store(:local, "yard", "not a yard")
  tab.reload()
  expect tab.is_visible("Your saved yard couldn't be read, so this is an example.")
}

test "no run of clicks and keys makes the page panic" {
  set_time_limit(180s)
  tab = open_tab("/")
  tab.run_random_steps(40)
}

test "README.md's first move goes as it's shown" {
  tab = open_tab("/")
  tab.type("Destination", "Cold store")
  expect tab.texts(css(".no-route li")) is ["Clear Fish vans off Cold store.", _]

  tab.type("Destination", "Grain quay")
  expect tab.texts(css(".summary, .arrives h3"))
    == ["From Siding 2 · 2 reversals · 928 m", "The wagons arrive first, led by Tank 5"]
  expect tab.count(css(".steps > li")) == 3
  expect tab.texts(css(".steps > li:first-child :is(h3, li, p)")) == [
    "Wagons first, 190 m",
    "Switch 2 left, for Siding 2",
    "Switch 1 left, for Ladder",
    "Stop on West neck, tail 5 m past switch 1. Reverse.",
    "Needs 79 m, and has 100 m up to the buffer stop.",
  ]

  tab.click("Mark as done, and park the train there")
  expect tab.is_visible("The train is standing at its destination.")
  tab.click("Undo")
  expect tab.texts(css(".summary")) == ["From Siding 2 · 2 reversals · 928 m"]
}
