// Hands back a saved yard that couldn't be read. Its text stays under the document's key until the
// next edit. The slot then moves it to "yard.unread", or to the first free one of "yard.unread.2"
// and so on.
import browser
import json
import storage
import widgets/dialog
import /site/src/model/yard { Yard }
import ./document

// These are oldest first, and only the newest is offered.
var texts = unreadable_texts()

live other_tabs = storage.watch(document.storage_key, on.outside_change: look_again())

pub live is_offered = not @texts.is_empty()

fn look_again() { @texts = unreadable_texts() }

fn unreadable_texts() -> List<Text> {
  var found = keys_put_aside().filter_map(key => Storage.get(:local, key))
  if unreadable_in_place() is some(text) { found.push(text) }
  found
}

// The shorter key goes first, so that 9 comes before 10.
fn keys_put_aside() -> List<Text> {
  keys = Storage.keys(:local).filter(key => key.starts_with("{document.storage_key}.unread"))
  keys.sorted_by(key => (key.size, key[..]))
}

// This doesn't ask the slot, which may not have heard yet of another tab's save.
fn unreadable_in_place() -> Text? {
  text = try Storage.get(:local, document.storage_key)
  if json.try_decode<Yard>(text) is none { some(text) } else { none }
}

pub fn save_file() {
  claim never uses Storage.set

  Files.download(File([@texts.last() else return], "Unreadable yard.json"))
}

pub action ask_to_discard() {
  skip if running

  newest = copy @texts.last()
  older = if @texts.size > 1 { " Any older ones that couldn't be read go with it." } else { "" }
  is_sure = await dialog.confirm(
    "Discard the yard that couldn't be read?",
    detail: "It can't be brought back, unless you've saved it as a file.{older}",
    accept: "Discard",
    is_destructive: true,
  )

  // The answer doesn't cover a yard that has become unreadable since the question was asked.
  if is_sure and unreadable_texts().last() == newest { discard() }
  look_again()
}

pub fn discard() {
  for key in keys_put_aside() { _ = Storage.set(:local, key, none) }
  if unreadable_in_place() is not none { document.save_afresh() }
}
