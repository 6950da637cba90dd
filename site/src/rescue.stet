// Keeps the text of saved logs that can't be read, so that it can be downloaded and mended. It
// gives way only to a replacement that was agreed to. The tests are in unreadable.tests.
part of store

const unread_key = "logbook.unread"

// What's saved, whether or not it can be read.
pub fn saved_text() -> Text? { Storage.get(:unsent, log_key) }

// The texts of saved logs that couldn't be read, starting with any that's still in the log's place.
pub fn unreadable_texts() -> List<Text> {
  var texts = Set<Text>()
  if unreadable_in_place() is some(text) { texts.add(text) }
  for (key, text) in set_aside() {
    if key.starts_with(unread_key) { texts.add(text) }
  }

  texts.keys()
}

// After a failed save, the slot doesn't hear that another tab has saved a sound log.
fn unreadable_in_place() -> Text? {
  if not @is_unreadable { return none }
  text = try saved_text()
  if json.try_decode<Logbook>(text) is none { text } else { none }
}

// The keys and texts that the slot has copied aside, before saving over something that it couldn't
// read, or not all of.
fn set_aside() -> List<(Text, Text)> {
  Storage.keys(:unsent)
    .filter(key => key.starts_with("{log_key}."))
    .filter_map(key => (key, try Storage.get(:unsent, key)))
}

// Saves the log first, and then those of the unreadable texts that there's still room for. If the
// log can't be saved even by itself, they all stay as they were.
fn save_ahead_of(unreadable: [Text]) {
  copies = set_aside()

  // A browser that refuses these now wouldn't take them back.
  if not copies.all(((key, text)) => Storage.set(:unsent, key, text)) { return }
  for (key, _) in copies { _ = Storage.set(:unsent, key, none) }
  if not save_again() {
    for (key, text) in copies { _ = Storage.set(:unsent, key, text) }
    return
  }

  var kept = 0
  for text in unreadable {
    key = if kept == 0 { Text(unread_key) } else { "{unread_key}.{kept + 1}" }
    if Storage.set(:unsent, key, text) { kept += 1 }
  }
}

fn save_again() -> Bool {
  if unreadable_in_place() is none {
    @slot.change(_ => {})
    return not @has_save_failed
  }

  // The slot won't save over unreadable text unless there's room for a second copy of it.
  log = copy @book
  if not Storage.set(:unsent, log_key, json.encode(log)) { return false }
  @slot.set(log)
  true
}
