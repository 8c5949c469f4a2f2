import test_tabs { css, open_tab }

with test_tabs

test "North Harbor's card doesn't begin a line with a switch's number and Reverse" {
  tab = open_tab("/")
  tab.resize(each(390, 1300), 900)
  left = tab.bounding_boxes(css(".stop"))[0].x

  // "1. " is some 16 pixels wide, and "switch 1. " is some 60.
  indents = tab.bounding_boxes(css(".stop b")).map(word => word.x - left)
  expect indents.size == 3 and indents.all(indent => indent < 1.0 or indent > 40.0)
}
