import json
import test_tabs { css, open_tab }
import /site/src/model/examples { Example }
import /site/src/model/yard { Yard }
import ./steps { click_at, drag, enter, open_editor, open_file }

with test_tabs

test "a foreman builds a yard from nothing, and gets a move card" {
  tab = open_tab("/")
  tab.click("New")
  tab.click("Empty yard")
  drag(tab, (-10.0, 0.0), (10.0, 0.0))
  drag(tab, (0.0, 0.0), (-12.0, 5.0))
  enter(tab, "Name", "Pier")
  tab.click("It runs along a quay")
  tab.click("Plan a move")
  expect tab.has_text(css(".empty"), "There's no train yet.")

  tab.click("Edit the yard")
  tab.click("Park loco")
  click_at(tab, -5.0, 0.0)
  tab.click("Add a tank")
  tab.click("Plan a move")

  // The train is 25 m long. It goes 44 + 30 m, and then 5 + 30 m.
  expect tab.texts(css(".steps h3")) == ["Locomotive first, 74 m", "Wagons first, 35 m"]
  expect tab.texts(css(".settings li"))
    == ["Switch 1 right, for Track 1", "Switch 1 left, for Pier"]
  expect tab.texts(css(".arrives li")) == ["Tank 2", "Locomotive 1"]
}

test "the page asks before it replaces a yard that has been edited" {
  tab = open_editor()
  enter(tab, "Yard name", "Mine")
  for (button, name) in [("Cancel", "Mine"), ("Replace", "Oil Terminal")] {
    tab.click("New")
    tab.click("Oil Terminal")
    tab.click(button)
    expect tab.texts(css(".cartouche h2")) == [name]
  }

  expect tab.texts(css(".summary b")) == ["0 reversals"]
}

test "a saved file opens in another browser, but not if its yard is impossible" {
  tab = open_editor()
  enter(tab, "Yard name", "Mine")
  tab.click("Save")
  saved = tab.downloads()[0].text()

  other = open_tab("/", browser: "other")
  open_file(other, saved.replace(`"offset":66`, `"offset":100`))
  expect other.has_text(css(".toast"), "isn't a yard")
  open_file(other, saved)
  expect other.texts(css(".cartouche h2")) == ["Mine"]
}

test "a file with a wrong toe or a shared name is refused, and the open yard stays" {
  tab = open_editor()
  tab.click("Save")
  saved = tab.downloads()[0].text().replace("North Harbor", "Other")
  (from, to, reason) = each(
    (`"toe":1,"name":"1"`, `"toe":10,"name":"1"`, "isn't a yard"),
    (`"toe":1,"name":"1"`, `"name":"1"`, "has no toe"),
    (`"Gate"`, `"Ladder"`, "isn't a yard"),
  )
  open_file(tab, saved.replace(from, to))
  expect tab.has_text(css(".toast"), reason)
  expect tab.texts(css(".cartouche h2")) == ["North Harbor"]
}

test "a file that isn't a saved yard is refused without a question, and changes nothing" {
  tab = open_editor()
  enter(tab, "Yard name", "Mine")
  (mine, harbor) = (tab.stored(:local, "yard"), json.encode(Example.harbor.yard()))
  open_file(
    tab,
    each<Text>(
      `{"name":"my-app","version":"1.0.0"}`,
      `{"name":"x"}`,
      harbor.replace(`"clearance"`, `"Clearance"`),
      harbor.replace(`"cuts"`, `"cut"`),
      harbor.replace(`"faces_forward":false`, `"faces_foward":false`),
      harbor.replace(`,"faces_forward":false`, ""),
    ),
  )
  expect tab.has_text(css(".toast"), "That file isn't a yard that was saved from this page.")
  expect not tab.is_visible("Replace") and tab.stored(:local, "yard") == mine
}

test "an empty yard opens, and so does one whose keys are in another order" {
  tab = open_tab("/")
  open_file(tab, json.encode(Yard("Empty")))
  expect tab.texts(css(".cartouche h2")) == ["Empty"]

  var tree = json.decode<json.Tree>(json.encode(Example.harbor.yard()))
  tree.sort()
  expect tree.json().starts_with(`{"clearance":5,"cuts":`)
  open_file(tab, tree.json().replace(`"clearance":5`, `"clearance":10`))
  expect tab.texts(css(".no-route h2")) == ["No route to Container quay"]
}

test "a saved file still opens once an editor has indented it and put a byte order mark first" {
  tab = open_tab("/")
  open_file(tab, "\u{feff}{json.pretty(json.encode(Example.cliff.yard()))}")
  expect tab.texts(css(".cartouche h2")) == ["Cliff Wharf"]
}
