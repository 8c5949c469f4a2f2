import test_tabs { css, open_tab }
import ./steps { click_at, drag, open_editor }

with test_tabs

test "a train and a destination can be chosen on the schematic" {
  tab = open_tab("/")
  click_at(tab, 18.0, 7.0)
  click_at(tab, 5.0, 23.0)
  expect tab.texts(css(".move-card h2")) == ["Harbor pilot to Grain quay"]

  // Wagons can't move by themselves, so a click on them chooses their track.
  click_at(tab, 9.5, 17.0)
  expect tab.texts(css(".no-route h2")) == ["No route to Cold store"]
}

test "a click finds its mark after a pan and a zoom, and a pan selects nothing" {
  tab = open_editor()
  drag(tab, (15.0, 11.0), (18.0, 13.0))
  expect tab.count(css(".glow.selected")) == 0
  tab.click("Zoom in")
  click_at(tab, 15.0, 11.0)
  expect tab.value("Name") == "Harbor line"
  expect tab.attribute(css(".glow.selected"), "d") == "M180 220L440 220"
  click_at(tab, 22.0, 12.0)
  expect tab.value("Number or name") == "3"
}
