// Saved registers that can't be read. Each may be the only copy of someone's work, so it's kept as
// it was until they discard it.
import json
import storage
import ./contents { Contents, storage_key }
import ./slot

// Before the register's slot saves over such a text, it copies it to this key, or else to the next
// that's free of "….unread.2", "….unread.3" and so on. If there's no room, the save fails.
const first_copy_key = "{storage_key}.unread"

pub var texts = List<Text>()

var writes_heard = 0
live _other_tabs = storage.watch(storage_key, on.outside_change: @writes_heard += 1)

task follow_storage {
  restart on @writes_heard, slot.may_be_unreadable

  look()
}

// Brings `texts` up to date, and copies one that's still in the register's place, if there's room.
pub fn look() {
  var found = Set.of(copies())
  if text_in_place() is some(text) and found.add(text) { _ = store(free_key(), text) }
  @texts = found.keys()
}

// Empties the register's place of a text that can't be read, and keeps that text. This needs no
// room for two of it. Gives false if it has changed nothing.
pub fn move_aside() -> Bool {
  text = text_in_place() else return false
  if copies().has(text) { return store(storage_key, none) }

  // Once there's room for the new key, the text fits in the room that it leaves.
  key = free_key()
  if not store(key, "") { return false }
  _ = store(storage_key, none)
  if store(key, text) { return true }

  // Another tab has taken the room meanwhile.
  _ = store(key, none)
  _ = store(storage_key, text)
  false
}

pub fn discard(text: Str) {
  if text_in_place() == text {
    shown = slot.value
    _ = store(storage_key, none)
    slot.save_afresh(shown)
  }

  for key in copy_keys() {
    if stored(key) == text { _ = store(key, none) }
  }

  look()
}

// The text that's in the register's place, if it can't be read.
fn text_in_place() -> Text? {
  if not slot.may_be_unreadable { return none }
  text = try stored(storage_key)
  if json.try_decode<Contents>(text) is none { text } else { none }
}

fn copies() -> List<Text> { copy_keys().filter_map(key => stored(key)) }

fn copy_keys() -> List<Text> {
  Storage.keys(:unsent).filter(key => key.starts_with(first_copy_key))
}

fn free_key() -> Text {
  var key = Text(first_copy_key), count = 1
  while stored(key) is not none {
    count += 1
    key = "{first_copy_key}.{count}"
  }

  key
}

fn stored(key: Str) -> Text? { Storage.get(:unsent, key) }

fn store(key: Str, text: Str?) -> Bool { Storage.set(:unsent, key, text) }
