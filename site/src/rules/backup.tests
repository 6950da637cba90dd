// backups.tests restores edited backups through the page. These are the edges that it leaves out.
import ./mill

const mill_backup: Text = json.encode(mill.due_on(10))

test "a backup reads back as the log that it was made from" {
  expect read(mill_backup) == mill.due_on(10)
}

test "a backup needs a building's name" {
  expect read(mill_backup.replace("Mill", each("", " "))) fails :damaged
}

test "a backup's last turn can be as high as 2^53, and no higher" {
  expect read(with_last_turn(1 << 53)).run_count() == 4
  expect read(with_last_turn((1 << 53) + 1)) fails :damaged
}

fn with_last_turn(turn: Int) -> Text {
  mill_backup.replace(`"last_turn":4`, "\"last_turn\":{turn}")
}
