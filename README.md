# Quiet Taps

A flushing log for buildings where taps and showers go unused. It estimates how long the water has stood in each pipe, plans the next round, and prints a record of the intervals that were missed. It runs in the browser with no server, and opens on a sample building.

- **Pipework.** Describe the pipes roughly, from the supply out to each outlet.
- **Round.** Run each outlet for its time and tick it off, or open it to use the stopwatch, enter another time or day, or mark it as inaccessible. The map colors each stretch of pipe by age, and its slider looks back and ahead.
- **Runs.** Search the log, delete a mistake, or export it as CSV.
- **Record.** Print the missed intervals, with room to sign.

The log is kept in this browser alone, which has room for some tens of thousands of runs. Settings has backup and restore. Its figures are estimates from your description, and say nothing about the water's quality.

    stet run --watch    # serves it at http://127.0.0.1:8080
    stet prove          # proves the claims
    stet test           # runs the tests, some of them in Chromium
    stet release        # writes the site to site/dist, to serve from any folder

It's written in Stet, whose pages are experimental. It has only been tried in Chromium.

## Open questions
The brief leaves these open, and the page takes the more cautious answer to each.

- **Do short runs add up?** Not here. Each run is judged alone, against all the water between the supply and its outlet, even if a neighbor has just cleared the pipes that they share. That uses more water than it might.
- **Is an inaccessible outlet overdue before its date?** It is here, from the moment that it's marked until someone says that it's open again. The record only counts a missed interval once the date has really passed.

## The rules, and what's proved
The rules are in site/src/rules/, which has no page in it. These are proved for every building and log, for calls that don't overflow a number.

| Rule | Where |
|-|-|
| **Running a tap refreshes only its own path.** A stretch of pipe is dated by the newest run that went through that pipe and drew enough to reach it, and by nothing else. | water.stet |
| **A short run never moves a due date.** A full one gives its outlet a whole interval. Neither touches another outlet's history. | logbook.stet |
| **An inaccessible outlet is listed as overdue,** and no run lifts its mark. The only other outlets on that list are those past their dates, and all of those are on it. | status.stet, logbook.stet |
| The round is no later than the first reachable outlet's due date, or is today if that has passed. It has every reachable outlet that's due by then, and each time that it lists is long enough to count. | round.stet |
| An outlet's lapses cover every day on which it was late, and no other. | missed.stet |
| A pipe's capacity is never underestimated, and a volume drawn is never overestimated, from the sizes and flows that were given. | measures.stet |
| After any adding, moving or removing, every path leads back to the supply, and nothing branches off an outlet. | network.stet, rejoin.stet |

All the rest is only tested. That includes what the screens draw and print, the record's period, totals and notes, the order of the round, the stopwatch, today's date, saving, backups and Undo. A test also compares the ages with a model that moves the water a milliliter at a time, to check that none is called fresher than it would be.

## What else it does
- One interval covers the whole building, and is 7 days at first. Time is counted in whole local days, and a flush on the due date is in time.
- An outlet that has never been flushed is due on the day that it was added.
- A planned run is 20% longer than the least that would do, rounded up to 15 seconds.
- A round also takes in the outlets that fall due within a third of the interval.
- A lapse counts as one missed interval for each interval, or part of one, that it lasts.
- The record is worked out afresh each time. Changing the interval, or resizing or moving a pipe, judges past runs again. A run keeps the flow that its outlet had when it was logged.
- Removing an outlet removes its runs and lapses, after a warning.
- A run can't be dated in the future or over ten years back, or be entered as a day or longer.
- Pipes and outlets need names of their own. Loops, tanks and mixing of hot and cold aren't modeled.
- The last 20 changes can be undone, until the page is reloaded or another tab changes the log.

## Stet's parts
It uses the look, data_table, tree_view with movable, undo, uploads, icons, dialog, menus and toasts. It leaves out these:

- **zoomable,** since the map is text and buttons that fit the window, and scroll with the page.
- **sortable,** since the round's order comes from the pipe tree, which movable already rearranges.
- **tabs,** since the screens are links, so that Back works.
- **combobox,** since an outlet is picked from the map or from a menu that finds one as you type.
- **panes, tooltips and shortcuts,** since nothing needs resizing, and there are few commands, all in sight.
