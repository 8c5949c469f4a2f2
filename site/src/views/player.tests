import test_tabs { BrowserTab, becomes_true, css, open_tab, wait }

with test_tabs

fn place_of(tab: BrowserTab, number: Str) -> Text {
  tab.attribute(css(".car text", text: number), "transform") else ""
}

fn open_grain_route() -> BrowserTab {
  tab = open_tab("/")
  tab.type("Destination", "Grain quay")
  tab
}

test "at a reversal, the train is drawn clear of the switch and in order" {
  // Switch 1 is at x = 180, and the West neck has 1.8 units to a meter. The middle of the
  // locomotive is 5 + 6 m beyond it, and that of the last wagon is 5 + 69 - 6.5 m beyond it.
  tab = open_grain_route()
  tab.click("Show move 2")
  expect tab.texts(css(".readout")) == ["Move 2 of 3 · Locomotive first"]
  expect tab.value("Meters traveled") == "190"
  expect place_of(tab, "1") == "translate(160.2 220)"
    and place_of(tab, "5") == "translate(58.5 220)"
  expect tab.attribute(css(".stand:first-of-type"), "d") == "M171 220L46.8 220"
  expect tab.texts(css(".flag")) == ["1 Reverse", "2 Reverse", "3 Arrive"]

  // The second move ends with the head 74 m along the East neck, which starts at x = 740.
  line = tab.attribute(css(".way.current"), "d") else ""
  expect line.starts_with("M46.8 220L") and line.ends_with("L873.2 220")

  tab.type("Meters traveled", "200")
  expect place_of(tab, "5") == "translate(76.5 220)"
}

test "a route plays to its end, and can be paused and played again" {
  set_time_limit(120s)
  tab = open_grain_route()
  tab.set_frame_rate(20)
  tab.click("Play")
  wait(1s)
  tab.click("Pause")
  paused = tab.value("Meters traveled")
  wait(1s)
  expect paused != "0" and tab.value("Meters traveled") == paused

  tab.click("Play")
  expect becomes_true(20s, () => tab.is_visible("Play"))
  expect tab.value("Meters traveled") == "928"
  tab.click("Play")
  expect tab.texts(css(".readout")) == ["Move 1 of 3 · Wagons first"]
}

test "choosing another route puts the train back" {
  tab = open_grain_route()
  parked = place_of(tab, "1")
  tab.click("Play")
  wait(1s)
  expect place_of(tab, "1") != parked
  tab.type("Destination", "West neck")
  expect place_of(tab, "1") == parked and tab.is_visible("Play")
}

test "a move that's done parks each vehicle just where the rehearsal ended" {
  tab = open_tab("/")
  (quay, meters) = each(("Grain quay", "928"), ("Container quay", "977"), ("West neck", "190"))
  tab.type("Destination", quay)
  tab.type("Meters traveled", meters)
  rehearsed = ["1", "3", "5"].map(number => place_of(tab, number))
  tab.click("Mark as done, and park the train there")
  expect tab.is_visible("The train is standing at its destination.")
  expect ["1", "3", "5"].map(number => place_of(tab, number)) == rehearsed
}
