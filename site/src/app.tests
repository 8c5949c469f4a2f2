import test_tabs { css, open_tab }

with test_tabs

test "the first visit shows the example harbor" {
  tab = open_tab("/")
  expect tab.count(css(".rail")) == 18 and tab.count(css(".buffer")) == 8
  expect tab.texts(css(".switch")).sorted() == ["1", "2", "3", "4", "5", "6", "7", "8"]
  expect tab.texts(css(".caption")).has("Grain quay 95 m")
}

test "parked wagons are drawn where they stand, in order" {
  // The Cold store starts at x = 100, with two units to a meter. The vans are 25 to 67 m along it.
  tab = open_tab("/")
  for (number, x) in [("11", 220), ("12", 192), ("13", 164)] {
    expect tab.attribute(css(".car text", text: number), "transform") == "translate({x} 340)"
  }
}
