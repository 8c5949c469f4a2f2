import test_tabs { css, open_tab }

with test_tabs

test "the first visit shows the example harbor" {
  tab = open_tab("/")
  expect tab.count(css(".rail")) == 16 and tab.count(css(".buffer")) == 8
  expect tab.texts(css(".switch")).sorted() == ["1", "2", "3", "4", "5", "6", "7", "8"]
  expect tab.texts(css(".caption")).has("Grain quay 160 m")
}

test "parked wagons are drawn where they stand, in order" {
  // The Cold store starts at x = 40, with two units to a meter. The vans are 25 to 67 m along it.
  tab = open_tab("/")
  for (number, x) in [("11", 160), ("12", 132), ("13", 104)] {
    expect tab.attribute(css(".car text", text: number), "transform") == "translate({x} 320)"
  }
}
