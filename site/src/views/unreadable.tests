import json
import test_tabs { BrowserTab, css, open_blank_tab }
import /site/src/model/examples { Example }

with test_tabs

fn shortened_yard() -> Text {
  whole = json.encode(Example.cliff.yard())
  whole.first_bytes(whole.size - 9)
}

fn open_with(key: Str, text: Str) -> BrowserTab {
  tab = open_blank_tab()
  tab.store(:local, key, text)
  tab.visit("/")
  tab
}

// The file that the warning gives, or none if there's no warning.
fn offered(tab: BrowserTab) -> Text? {
  if tab.count(css(".unreadable")) == 0 { return none }
  count = tab.downloads().size
  tab.click("Save it as a file")
  tab.downloads()[count].text()
}

fn discard(tab: BrowserTab, answer: Str = "Discard") {
  tab.click("Discard it")
  tab.click(answer)
}

fn is_train_on_quay(tab: BrowserTab) -> Bool {
  tab.is_visible("The train is standing at its destination.")
}

test "a damaged yard is offered after a move and a reload, and until it's discarded" {
  tab = open_with("yard", shortened_yard())
  expect tab.texts(css(".cartouche h2")) == ["North Harbor"] and not is_train_on_quay(tab)
  tab.click("Mark as done, and park the train there")
  expect offered(tab) == shortened_yard()
  tab.reload()
  expect offered(tab) == shortened_yard() and is_train_on_quay(tab)

  discard(tab, answer: "Cancel")
  expect offered(tab) == shortened_yard()
  discard(tab)
  expect offered(tab) is none and is_train_on_quay(tab)
  tab.reload()
  expect offered(tab) is none and is_train_on_quay(tab)
}

test "a damaged yard that's discarded before any edit is still gone after a reload" {
  tab = open_with("yard", shortened_yard())
  expect offered(tab) == shortened_yard()
  discard(tab)
  tab.reload()
  expect offered(tab) is none and tab.texts(css(".cartouche h2")) == ["North Harbor"]
  expect tab.count(css(".alert")) == 0
}

test "a yard that an earlier version of the page put aside is offered" {
  expect offered(open_with("yard.unread", shortened_yard())) == shortened_yard()
}
