import test_tabs { BrowserTab, css, open_tab }
import /site/src/model/examples { Example }
import /site/src/model/wiring
import /site/src/routing/yards { alter_cut }
import ./steps { open_yard }

with test_tabs

test "North Harbor's card doesn't begin a line with a switch's number and Reverse" {
  tab = open_tab("/")
  tab.resize(each(390, 1300), 900)
  left = tab.bounding_boxes(css(".stop"))[0].x

  // "1. " is some 16 pixels wide, and "switch 1. " is some 60.
  indents = tab.bounding_boxes(css(".stop b")).map(word => word.x - left)
  expect indents.size == 3 and indents.all(indent => indent < 1.0 or indent > 40.0)
}

// North Harbor, with "#" in this pattern as the number in each switch's name. The wagons that limit
// the room have a number too, as new ones do.
fn harbor_with_switches(pattern: Str) -> Yard {
  var yard = Example.harbor.yard()
  for id in yard.points.keys().filter(it => yard.is_switch(it)) {
    wiring.rename_switch(edit yard, id, pattern.replace("#", yard.points[id].label()))
  }

  alter_cut(edit yard, "Spare flat", it => it.name = "Wagons 1")
  yard
}

// The first word of each line of the settings, stops and rooms, as the browser has laid them out.
fn first_words(tab: BrowserTab) -> List<Text> {
  (texts, boxes) = (tab.texts(css(".phrase")), tab.bounding_boxes(css(".phrase")))
  var found = List<Text>()
  for i, box in boxes {
    expect box.height < 30.0  // It's all on one line.
    if i == 0 or box.y != boxes[i - 1].y { found.push(texts[i].cut(' ').0) }
  }

  found
}

test "at any width and on paper, no line of a card begins with a number or a step's letter" {
  set_time_limit(180s)
  tab = open_yard(harbor_with_switches(each("#", "W-#", "# west", "East throat  no #", "# A")))
  for is_printing in [false, true] {
    tab.set_printing(is_printing)
    var widths: List<Int> = [390, 1300]
    for width in 320..480 by 8 {
      widths.push(if is_printing { 2 * width } else { width })
    }

    for width in widths {
      tab.resize(width, 900)
      expect first_words(tab).filter(word => word.bytes.any(c => c.is_digit()) or word == "A.")
        == []
    }
  }
}

test "a card with the longest names fits a phone" {
  var yard = harbor_with_switches("{"W".repeat(29)}#")
  for id in yard.track_ids() {
    wiring.rename_track(edit yard, id, "{"M".repeat(28)}{Int(id)}")
  }

  tab = open_yard(yard)
  tab.resize(each(320, 390), 900)
  expect not tab.overflows_horizontally(css(".move-card"))
  expect not tab.overflows_horizontally(css("html"))
}
