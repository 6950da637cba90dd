// Mends a log that an earlier version saved, when the page opens. It says nothing, and Undo doesn't
// take it back.
part of store

// A log with an older removal may hold credit that had been taken away. If it were mended as
// it's read, the slot would keep the old text too, and halve the room.
task mend_older_credit {
  if not @book.has_older_removal() { return }
  var mended = copy @book
  mended.recredit()
  if mended != @book { @slot.change(it => it.recredit()) }
}
