// A tall building for the tests of size. Main feeds a row of risers, and each of those feeds a
// floor's pipe with its basins.
import ./logbook { Logbook }
import ./network { Day, Details, Fitting }

pub fn basin_name(floor: Int, basin: Int) -> Text { "Floor {floor} women's washroom basin {basin}" }

// Each basin was added on the first of `days`, and ran for an hour on every one of them.
pub fn of(floors: Int, days: [Day], basins: Int = 6) -> Logbook {
  var book = Logbook("Tower")
  var riser = book.add_pipe(none, Details { name: "Main", length: 20.0, bore: 40 })
  for floor in 1..=floors {
    riser = book.add_pipe(riser, Details { name: "Riser {floor}", length: 4.0, bore: 40 })
    pipe = book.add_pipe(riser, Details { name: "Floor {floor}", length: 10.0, bore: 20 })
    for basin in 1..=basins {
      fitting = Fitting { fixture: :basin, flow: 6.0, added: days[0] }
      name = basin_name(floor, basin)
      id = book.add_pipe(pipe, Details { name, length: 2.0, bore: 14, fitting })
      for day in days { book.log_run(id, day, 3600, "") }
    }
  }

  book
}
