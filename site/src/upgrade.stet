// Mends a log that an earlier version saved, when the page opens. It says nothing, and Undo doesn't
// take it back.
part of store

// A version that kept no `last_sizes` may have saved credit that had been taken away. If the log
// were mended as it's read, the slot would keep the old text too, and halve the room.
task mend_older_credit {
  if @book.taps().all(tap => tap.removed is none or tap.last_sizes is not none) { return }
  var mended = copy @book
  mended.recredit()
  if mended != @book { @slot.change(it => it.recredit()) }
}
