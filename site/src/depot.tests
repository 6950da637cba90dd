// What the page tests of a small, older log share. Today is Monday, March 1, 2027.
//
//   supply ─ Main (10 m) ┬ Shower (10 m, 6 L/min), 23 days overdue
//                        ├ Sink (5 m, 6 L/min), due on March 3
//                        └ Stub (2 m, capped)
import test_tabs { BrowserTab }
import ./helpers { mark, open_on, remove, standing }

pub const main_pipe = 1
pub const shower = 2
pub const sink = 3
pub const stub = 4

// As an earlier version saved it. The shower was added on January 30, and ran for 90 s that day and
// for 55 s on February 27. The sink was added on February 24, and ran for 90 s that day.
pub const log: Text = [
  `{"building":"Depot","interval":7,"network":{"pipes":[`,
  `[1,{"id":1,"upstream":[],"details":{"name":"Main","length":10.0,"bore":20}}],`,
  `[2,{"id":2,"upstream":[1],"details":{"name":"Shower","length":10.0,"bore":20,`,
  `"outlet":{"fixture":"shower","flow":6.0,"added":20848}}}],`,
  `[3,{"id":3,"upstream":[1],"details":{"name":"Sink","length":5.0,"bore":20,`,
  `"outlet":{"fixture":"sink","flow":6.0,"added":20873}}}],`,
  `[4,{"id":4,"upstream":[1],"details":{"name":"Stub","length":2.0,"bore":20}}]],`,
  `"order":[1,2,3,4],"next_id":5},`,
  `"histories":[[2,{"runs":[{"id":1,"day":20848,"seconds":90,"flow":6.0,"by":""},`,
  `{"id":3,"day":20876,"seconds":55,"flow":6.0,"by":""}],"past_closures":[]}],`,
  `[3,{"runs":[{"id":2,"day":20873,"seconds":90,"flow":6.0,"by":""}],"past_closures":[]}]],`,
  `"next_run_id":4,"is_sample":false}`,
].join("")

pub const open_lapse = "Shower|Feb 6, 2027|Not yet|23|4|1 run was too short"

// For the shower and the sink.
pub fn standings(tab: BrowserTab) -> List<Text> {
  tab.click("Round")
  [shower, sink].map(id => standing(tab, id))
}

pub fn without_locked_shower() -> BrowserTab {
  tab = open_on(log)
  mark(tab, shower)
  remove(tab, shower)
  tab
}
