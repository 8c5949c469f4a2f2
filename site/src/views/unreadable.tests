import json
import random
import test_tabs { BrowserTab, css, open_tab, wait }
import /site/src/model/examples { Example }
import ./steps { enter, open_with, open_yard }

with test_tabs

fn shortened_yard() -> Text {
  whole = json.encode(Example.cliff.yard())
  whole.first_bytes(whole.size - 9)
}

// The file that the warning gives, or none if there's no warning.
fn offered(tab: BrowserTab) -> Text? {
  if tab.count(css(".unreadable")) == 0 { return none }
  count = tab.downloads().size
  tab.click("Save it as a file")
  tab.downloads()[count].text()
}

fn discard(tab: BrowserTab, answer: Str = "Discard") {
  tab.click("Discard it")
  tab.click(answer)
}

fn is_train_on_quay(tab: BrowserTab) -> Bool {
  tab.is_visible("The train is standing at its destination.")
}

test "a damaged yard is offered after a move and a reload, and until it's discarded" {
  tab = open_with("yard", shortened_yard())
  expect tab.texts(css(".cartouche h2")) == ["North Harbor"] and not is_train_on_quay(tab)
  tab.click("Mark as done, and park the train there")
  expect offered(tab) == shortened_yard()
  tab.reload()
  expect offered(tab) == shortened_yard() and is_train_on_quay(tab)

  discard(tab, answer: "Cancel")
  expect offered(tab) == shortened_yard()
  discard(tab)
  expect offered(tab) is none and is_train_on_quay(tab)
  tab.reload()
  expect offered(tab) is none and is_train_on_quay(tab)
}

test "a damaged yard that's discarded before any edit is still gone after a reload" {
  tab = open_with("yard", shortened_yard())
  expect offered(tab) == shortened_yard()
  discard(tab)
  tab.reload()
  expect offered(tab) is none and tab.texts(css(".cartouche h2")) == ["North Harbor"]
  expect tab.count(css(".alert:not(.move-card *)")) == 0
}

test "a yard that an earlier version of the page put aside is offered" {
  expect offered(open_with("yard.unread", shortened_yard())) == shortened_yard()
}

test "the newest of many is offered, and the question says that the older ones go too" {
  set_time_limit(60s)
  tab = open_tab("/")
  tab.click("Edit the yard")
  for n in 1..=11 {
    tab.store(:local, "yard", "damaged {n}")
    enter(tab, "Yard name", "Mine {n}")
  }

  tab.reload()
  expect offered(tab) == "damaged 11"
  tab.click("Discard it")
  expect tab.has_text(css("dialog"), "Any older ones that couldn't be read go with it.")
  tab.click("Discard")
  expect tab.stored_keys(:local) == ["yard"]
}

test "the warning stops calling the yard an example at the first edit, even one that isn't saved" {
  tab = open_with("yard", shortened_yard())
  tab.set_storage_full(each(false, true))
  tab.click("Mark as done, and park the train there")
  expect tab.texts(css(".unreadable p")) == ["A yard that you saved earlier couldn't be read."]
  discard(tab)
  expect offered(tab) is none and is_train_on_quay(tab)
}

test "a move can still be undone after the unreadable yard is discarded" {
  tab = open_with("yard", shortened_yard())
  tab.click("Mark as done, and park the train there")
  discard(tab)
  tab.click("Undo")
  expect offered(tab) is none and not is_train_on_quay(tab)
}

test "a yard that's damaged while it's on show is saved again when the damage is discarded" {
  tab = open_yard(Example.cliff.yard())
  tab.store(:local, "yard", shortened_yard())
  discard(tab)
  tab.reload()
  expect offered(tab) is none and tab.texts(css(".cartouche h2")) == ["Cliff Wharf"]
}

test "another tab's edit outlasts a discard that was asked about before it" {
  tab = open_with("yard", shortened_yard())
  other = open_tab("/")
  tab.click("Discard it")
  other.click("Mark as done, and park the train there")
  tab.click("Discard")
  other.reload()
  for either in [tab, other] { expect offered(either) is none and is_train_on_quay(either) }
}

test "a discard spares whatever has been saved since it was asked about, heard of or not" {
  (text, offer) = each<(Text, Text?)>(("newer", "newer"), (json.encode(Example.cliff.yard()), none))
  tab = open_with("yard", shortened_yard())
  tab.click("Discard it")
  tab.store(:local, "yard", text, is_heard: each(true, false))
  tab.click("Discard")
  expect tab.stored(:local, "yard") == text and offered(tab) == offer
}

test "the warning fits a phone, and isn't printed with the card" {
  tab = open_with("yard", shortened_yard())
  tab.resize(320, 740)
  expect tab.is_visible(css(".unreadable")) and not tab.overflows_horizontally(css("html"))
  tab.set_printing(true)
  expect tab.is_visible(css(".move-card")) and not tab.is_visible(css(".unreadable"))
}

type Step = damage | rename | new | open | undo | reload | fill_storage | keep | discard

// A new or an opened yard may have to be confirmed.
fn replace_yard(tab: BrowserTab) {
  if tab.is_visible("Replace") { tab.click("Replace") }
}

fn on_show(tab: BrowserTab) -> List<Text> { tab.texts(css(".cartouche h2, .caption")) }

test "whatever is done, the newest unreadable yard is offered until it's discarded" {
  set_time_limit(180s)
  var rng = random.new(each(0..4)), newest: Text? = none, is_full = false
  tab = open_tab("/")
  for n in 0..50 {
    step = if newest is none { Step.damage } else { Step.all[rng.below(Step.all.size)] }
    before = on_show(tab)
    match step {
      :damage => {
        newest = "\u{feff} \{\"name\":\"Café {n}\",\r\n"
        tab.store(:local, "yard", newest)
      }
      :rename => {
        tab.click("Edit the yard")
        enter(tab, "Yard name", "Mine {n}")
      }
      :new => {
        tab.click("New")
        tab.click("Oil Terminal")
        replace_yard(tab)
      }
      :open => {
        tab.add_file("{n}.json", "application/json", json.encode(Example.cliff.yard()).bytes)
        tab.drop_files(css(".board"), ["{n}.json"])
        replace_yard(tab)
      }
      :undo => if tab.is_enabled("Undo") { tab.click("Undo") }
      :reload => tab.reload()
      :fill_storage => {
        is_full = not is_full
        tab.set_storage_full(is_full)
      }
      :keep => discard(tab, answer: "Cancel")
      :discard => {
        discard(tab)
        newest = none
      }
    }

    if step is :keep | :discard { expect on_show(tab) == before }
    shown = on_show(tab)
    wait(1s)  // A browser only begins so many downloads in a second.
    expect offered(tab) == newest
    expect on_show(tab) == shown
    if tab.count(css(".unreadable", showing: "example")) > 0 { expect shown[0] == "North Harbor" }
  }
}
