// A job that's been marked as done, through Undo, reloads and other tabs.
import random
import test_tabs { BrowserTab, css, open_tab }
import ./steps { ask_to_couple_on, drag, leave_them, park_it, text_of }

with test_tabs

fn is_done(tab: BrowserTab) -> Bool {
  tab.is_visible("That job is done.") and tab.count(css(".move-card, .no-route, .way")) == 0
}

test "a Deliver is still done after a reload and in a second tab, until the foreman asks again" {
  tab = open_tab("/")
  ask_to_couple_on(tab, "Harbor pilot, 46 m", "Cold store")
  tab.type("Wagons to leave", "The last 1, from Van 8")
  tab.click(leave_them)
  tab.reload()
  expect is_done(tab) and is_done(open_tab("/"))

  tab.type("Destination", "Grain quay")
  tab.reload()
  expect text_of(tab, ".move-card h2") == "Harbor pilot: deliver 1 wagon to Grain quay"
}

test "a Fetch is still done after a reload" {
  tab = open_tab("/")
  tab.click("Fetch")
  tab.type("Wagons to fetch", "Fish vans, on Cold store")
  tab.type("Destination", "Quay lead")
  tab.click(park_it)
  tab.reload()
  expect is_done(tab)
}

test "Undo brings back the card of a job that's done, and Redo says again that it's done" {
  tab = open_tab("/")
  tab.click("Deliver")
  tab.type("Destination", "Grain quay")
  tab.click(leave_them)
  tab.click("Undo")
  expect text_of(tab, ".summary") == "From Siding 2 · 2 reversals · 944 m"
  tab.click("Redo")
  expect is_done(tab)
  tab.click("Deliver")
  expect tab.is_visible("This train has no wagons to deliver.")
}

test "a job that's done gives way to a change in the yard, from any tab" {
  (tab, other) = (open_tab("/"), open_tab("/"))
  ask_to_couple_on(tab, "Harbor pilot, 46 m", "Cold store")
  tab.type("Wagons to leave", "The last 1, from Van 8")
  tab.click(leave_them)
  expect is_done(other)

  drag(other, (45.0, 11.0), (42.0, 11.0))
  tab.reload()
  expect not is_done(tab) and not is_done(other)
}

test "a job is said to be done even if the storage is too full to save it" {
  tab = open_tab("/")
  tab.set_storage_full(true)
  tab.click("Deliver")
  tab.click(leave_them)
  expect is_done(tab) and text_of(tab, "[aria-pressed=true]") == "Deliver | Wagons"
}

fn choose_any(tab: BrowserTab, field: Str, selector: Str, edit rng: random.Rng) {
  options = tab.texts(css(selector))
  tab.type(field, options[rng.below(options.size)])
}

test "whatever is asked for, done or undone, every tab gives the same answer, even once reloaded" {
  set_time_limit(180s)
  var rng = random.new(each(0..4)), jobs_done = 0
  tabs = [open_tab("/"), open_tab("/")]
  tabs[0].click("Deliver")
  for _ in 0..40 {
    (tab, other) = if rng.below(4) == 0 { (tabs[1], tabs[0]) } else { (tabs[0], tabs[1]) }
    match rng.below(8) {
      0..=5 if tab.count(css(".done")) > 0 => {
        is_move = text_of(tab, "[aria-pressed=true]").starts_with("Move")
        tab.click(css(".done"))
        expect is_done(tab) != is_move
        if not is_move { jobs_done += 1 }
      }
      0 | 1 if tab.is_enabled("Undo") => tab.click("Undo")
      2 if tab.is_enabled("Redo") => tab.click("Redo")
      3 | 6 => tab.click(["Move", "Deliver", "Deliver", "Fetch"][rng.below(4)])
      4 => choose_any(tab, "Train", ".request > label:first-of-type option", edit rng)
      else => choose_any(tab, "Destination", "optgroup option", edit rng)
    }

    if rng.below(3) == 0 { other.reload() }
    expect text_of(other, ".side-panel") == text_of(tab, ".side-panel")
  }

  expect jobs_done > 0
}
