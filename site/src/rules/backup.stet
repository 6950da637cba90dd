// What makes a backup acceptable. It may have been edited by hand, so it's held to more than a log
// that's already saved, which saving.stet mends instead.
import json
import ./logbook { Logbook, Saved }
import ./names
import ./network { Name }

pub type Fault = damaged | repeated_name(Text)

// Nobody adds anywhere near this many pipes or runs, so a higher count has been edited, and may
// overflow.
const highest_count = 1 << 53

// The log in a backup's text. The first check that fails decides the fault.
pub fn read(text: Str) -> Logbook fails Fault {
  // Every field has a default, so only a strict reading can tell a backup from other JSON.
  saved = json.decode_strict<Saved>(text) catch _ { fail Fault.damaged }
  if Name.of(saved.building) is none or not saved.is_sound() { fail Fault.damaged }
  if saved.network.upcoming_id() > highest_count { fail Fault.damaged }
  if names.repeated(saved.network) is some(name) { fail Fault.repeated_name(name) }

  last_turn = saved.last_turn
  var book = saved.mended()
  if last_turn > highest_count or not has_sound_credit(book, last_turn) { fail Fault.damaged }

  // Its pipes or runs may have been edited since it was saved.
  book.recredit()
  book
}

// Whether every turn has been given out, and no run's credit reaches into its outlet's own pipe.
fn has_sound_credit(book: Logbook, last_turn: Size) -> Bool {
  book.outlets().all(outlet => {
    past = book.history(outlet.id)
    (outlet.last_turn() else 0) <= last_turn
      and past.runs.all(
        run => run.turn() <= last_turn
          and past.span(run, outlet.id) is some(own)
          and run.cleared() <= own.from
      )
  })
}
