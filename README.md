# Quiet Taps

A flushing log for buildings where taps and showers go unused. It estimates how long the water has stood in each pipe, plans the next round, and prints a record of the intervals that were missed. It runs in the browser with no server, and opens on a sample building.

- **Pipework.** Describe the pipes roughly, from the supply out to each outlet.
- **Round.** Run each outlet for its time and tick it off, or open it to use the stopwatch, enter another time or day, or mark it as inaccessible. The map colors each stretch of pipe by age, and its slider looks back and ahead.
- **Runs.** Search the log, correct or delete a mistake, or export it as CSV.
- **Record.** Print the missed intervals, with room to sign.

The log is kept in this browser alone, which has room for some tens of thousands of runs. Settings has backup and restore. **Two tabs that save at once may lose a change,** since a browser has no lock on its storage, so work in one tab at a time. The page's figures are estimates from your description, and say nothing about the water's quality.

    stet run --watch    # serves it at http://127.0.0.1:8080
    stet prove          # proves the claims
    stet test           # runs the tests, some of them in Chromium; --scripts adds the printouts' colors
    stet release        # writes the site to site/dist, to serve from any folder

It's written in Stet, whose pages are experimental. It has only been tried in Chromium.

## Open questions
- **Should a correction be able to make a flush of a run that was too short when logged?** It's refused, since nothing done later may do that, and the request for corrections didn't lift that rule. So a time that was mistyped as too short still has to be deleted and logged again. No later flush is lost by that, as a short run gave no credit.

## The rules, and what's proved
The rules are in site/src/rules/, which has no page in it. These are proved for every building and log, for calls that don't overflow a number.

| Rule | Where |
|-|-|
| **Running a tap refreshes only its own path.** A stretch of pipe is dated by the newest run that reached it, and by nothing else. The pipe has to be on that run's path today, and to have been on it when the run was logged. A run clears a pipe just if it drew enough by the pipework, flow and credit of both times, and gets into one only if it did by both. A dead leg never looks refreshed, and the water at a tap is dated by its last flush. | water.stet |
| **Logging a short run never moves a due date, however the pipes and flow are described later.** A full one gives its outlet a whole interval. Neither touches another outlet's history. No change to the log alters the path, flow or credit that a run was logged with. Only a correction alters its time, and never so that a short run would have been long enough. So **nothing done later makes a flush of a run that was too short when logged.** | logbook.stet, correction.stet, history.stet |
| **A correction gives the chosen run its new time and name, and never adds, drops or reorders runs.** Apart from today's credit, no other run changes, and nor does the pipework, an interval or a mark. It's refused, and changes nothing, just when its run or outlet has gone, the run isn't as it was seen, or the rule above forbids the time. | correction.stet, logbook.stet |
| **Correcting only a name changes no run's result, no due date, and no age at any point of a pipe.** | correction.stet, water.stet |
| **When a run is logged, it gets credit only for pipes on its own path, unbroken from the supply, that a flush of the same day at another outlet has gone right through.** | credit.stet, logbook.stet |
| Each time that the round lists is long enough for what's left of its path: as the log stands, or for a waiting stop, once the pipes that it shares with the stop that it names are cleared. A waiting stop's longer time is enough without that. | timing.stet |
| **A tick never logs a run that's too short.** Either its outlet has a flush that day afterward, or the log is unchanged. | logbook.stet |
| A run is a flush just if it drew all of its path beyond its credit, both when it was logged and today. The figures that Runs is given for it agree with that. | history.stet |
| **Changing the interval or removing an outlet never changes which days the record shows as late,** at any outlet, up to and including that day. | logbook.stet, removal.stet |
| An interval applies from the day that it's set, and leaves every earlier day's alone. An outlet is late just when it has stood for longer than some interval that has been in force since its last flush, up to the day before. The intervals that are listed for a period cover each of its days with the right one. | schedule.stet |
| A removed outlet is kept as it stood, with its runs and marks, unless it has no run, mark or lapse. Nothing changes it afterward. | removal.stet, logbook.stet |
| No change to the log alters whether it's a sample. | logbook.stet |
| **An inaccessible outlet is listed as overdue.** The only other outlets on that list are those past their dates, and all of those are on it. | status.stet |
| **A mark of no access stays until that very outlet is opened again,** and no other change to the log lifts it. | logbook.stet |
| No change to the log moves the day on which an outlet was added, or turns it into a plain pipe. Apart from today's credit, an outlet's runs change only when one is logged, corrected or deleted there. | logbook.stet |
| Only outlets, present or removed, have runs or marks. No two runs share a number, and no pipe takes a removed outlet's. A backup passes the check for these just when they hold, each run has a number that has already been given out, and a removed outlet's runs have their paths. | logbook.stet, saving.stet |
| The round is no later than the first reachable outlet's due date, or is today if that has passed. It has every reachable outlet that's due by then. Every inaccessible outlet is listed beside it, and none is a stop. | round.stet |
| Each line in the list of outlets, the overdue list and the round is an outlet of this log, with its own name, date and mark, and is listed once. | status.stet, round.stet |
| The record's lapses cover every day of the period on which an outlet was late. Each is one whole spell of late days at a present or removed outlet, so none overlap or are split. A lapse lasts until a flush or the outlet's removal ends it. It counts one missed interval for each that it lasts, or part of one, by the interval in force on its due date. | missed.stet |
| The record's period is as long as was asked for, but never begins before the log does. | missed.stet |
| A pipe's capacity is never underestimated, and a volume drawn is never overestimated, from the sizes and flows that were given. | measures.stet |
| After any adding, moving or removing, every path leads back to the supply, and nothing branches off an outlet. | network.stet, rejoin.stet |

The claims in site/src/app.stet cover every handler on the page, and rest on Stet's experimental model of pages. Only the Open again button asks the log to lift a mark, only the correction form asks it to correct a run, and only the Delete button asks it to delete one. A pipe is removed only after a yes. A backup or a new building needs one too, unless nothing has been saved yet. That the yes was to the right question, and that the log hasn't changed since, are only tested.

**Where the proofs stop**
- Undo, restoring a backup, starting a new building and another tab's save each put a whole log in this one's place. That log's marks and runs then apply, so undoing a mark lifts it.
- That none of a day's flushes is overlooked, that a stop's time is no longer than the margin and rounding make it, and which stop it waits for, are only tested.
- Today's credit is saved with each run, and worked out again after a corrected time, a deletion, an edit or a restore. Which pipes it covers, and that it's never out of date, are only tested, against a plain model. So is that ticking a round in order keeps the times first listed.
- The rules are proved for what they're given. That a screen passes them the right outlet, day, time and interval, and draws their answers, is only tested.
- A log is checked at run time whenever it's read from storage or a file. That the page refuses a backup which fails the check, what it keeps of a saved log that fails it, and which paths an older log's runs are given, are only tested. So are the checks on a backup's names, counters and credits.

All the rest is only tested. That includes the record's totals, notes and dates of adding and removing, how far a run gets along a pipe that has since changed, the count of flushes that an edit or a correction loses, refusing a correction after a renaming, the marks that the slider shows for earlier days, the order of the round, the stopwatch, today's date, saving and Undo. One test compares the ages with a model that moves the water a milliliter at a time, to check that none is called fresher than it would be. Another compares the overdue list, the map and the record with a plain model, through any series of changes. site/test/printing.py checks that each screen's print layout is dark on white in dark mode.

## Credit
**The order of logging stands for the order of running,** so log a day's runs in the order that they were made.

- A flush clears its path for the rest of its day. A run at another outlet, dated that day and logged afterward, gets credit for the pipes that they share, unbroken from the supply. Of several flushes, it takes the one that shares most. Runs entered for a past day go by the same rule.
- The run's fresh water goes on from there, on the map too. It's a flush if it draws all the rest of its path, and then gives credit in turn. A run that's too short gives none, so short runs don't add up.
- A run has to be long enough both when it was logged and today, each with its own credit. Today's comes from earlier flushes that still count, for pipes that were on both paths when logged, and still are. So a deletion, a correction or an edit can undo a chain of flushes, and each says how many.
- A removed outlet's runs stay as they stood, and date no pipes. Its flushes go on giving credit along the path that it had, but only to runs logged before it was removed.
- A run from an older log or backup never gets credit, even after an edit or a correction. If it's a flush, it gives credit to new runs.
- Each stop's time counts on the flushes already logged for the round's day, and on the stops above it being run. A stop that would take longer without those stops is waiting. It names the first of those that share most with it, and gives the longer time too. Ticking it logs nothing, and opens its dialog.
- A tick never logs a run that's too short. If its line is out of date, as it may be just after midnight, the page says that nothing was logged.
- An outlet's dialog shows and counts the pipes that are already cleared on the day that's entered, or today while the stopwatch runs. It never counts on stops that are yet to be run.

## Corrections
- **A correction changes the time and name of the chosen run alone, and never adds, drops or reorders runs.** The run keeps its outlet and day, and the pipework, flow and credit that it was logged with. Today's credit follows, for the runs after it.
- **Correcting only a name changes no result, due date or age.** No correction changes the name that goes on new runs.
- A run that was too short when logged can be given any name, and any time that would have been too short as well. A longer one is refused. A run that was long enough can be shortened and lengthened again, so the log keeps its first time, though no screen shows that.
- The form takes the same times and names as logging does, so a run of exactly 24 hours needs a new time. A removed outlet's runs can't be corrected.
- The page says how many flushes no longer count, including the corrected one.
- A correction is refused if its run has been changed or deleted since the form was opened, or if its outlet or the building has been renamed or replaced. The form then closes, and the page says why. Other changes to the log don't stop it.

## What else it does
- One interval covers the whole building, and is 7 days at first. Time is counted in whole local days, and a flush on the due date is in time.
- An interval applies from the day that it's set, and only a day's last setting counts. Days before the first change keep the original interval. The record names each interval of its period, with its dates.
- A flush earns the interval in force on its day. A later, shorter interval brings that due date forward, but not to before the day that it's set. A later, longer one never puts it back.
- An outlet that has never been flushed is due on the day that it was added, which editing it doesn't change.
- An inaccessible outlet is overdue from the moment that it's marked, until someone says that it's open again. The record only counts a missed interval once the date has really passed.
- A planned run is 20% longer than the least that would draw what's left of its path, rounded up to 15 seconds.
- A round also takes in the outlets that fall due within a third of today's interval. The colors go by today's interval too, even on the slider's other days.
- The log begins when its first outlet was added, or with its earliest run, even if that outlet has been removed.
- A lapse counts as one missed interval for each interval, or part of one, that it lasts, going by the interval in force on its due date.
- A run counts as a flush, or as having reached or cleared a pipe, only if it did so both by the pipework and flow when it was logged, and by today's. An edit that stops flushes from counting says how many, and changing it back restores them.
- A run that stopped partway along a pipe fills the lesser of its two shares of that pipe.
- Runs and the CSV show what a run drew, what was left for it to draw and what was already cleared when it was logged, or today's figures if it's only those that make it too short.
- Changes can't be backdated. A run that's entered late is judged by the pipework when it's entered, and an interval or a removal counts from the day on which it's saved.
- Runs in an older log or backup are taken as logged under the pipework saved with them.
- A removed outlet leaves the map, the round and the overdue list, and frees its name. Its lapses stay on the record as they stood, with an open one ending that day, and count in the totals. Its runs stay in Runs and the CSV, marked "(removed)", and can't be deleted. One with no run, lapse or mark leaves no trace.
- The record gives the day on which an outlet was added or removed within its period, and says if it was inaccessible when removed. Outlets added on one day share a line, and a removed one keeps its own.
- If the log changes while a question about removing or replacing is open, a yes does nothing, and the page says so.
- A timed run is kept, even through a reload, until it's logged or someone agrees to discard it. Closing the tab loses it.
- An outlet's dialog closes if another tab removes it, or renames it or the building. If a run was being timed, the time is shown, to be entered by hand.
- The sample stays a sample whatever it's called, and its record says that it's made up.
- If the saved log can't be read, the page shows the sample. Settings can download the unreadable text, even after something else has been saved.
- A run can't be dated in the future or over ten years back, or be entered as a day or longer.
- A number that a field doesn't take stops its form, which says what the field takes.
- A backup is refused if it has runs or a mark under anything but an outlet, or run numbers that clash. If an earlier version has already restored one, the saved log still opens. Those runs and marks are dropped, and clashing numbers are given out again.
- A backup is also refused if a run's credit reaches into its outlet's own pipe, or its place in the order of logging hasn't been given out.
- A log whose next run number is the largest possible goes on with numbers that it hasn't used. A backup whose next pipe number is over 2^53 is refused.
- The form asks for a name that no other pipe or outlet has, whatever its case. A backup with two such names is refused. A log that's already saved with them still opens, and one has to be renamed before its backups can be restored.
- Loops, tanks and mixing of hot and cold aren't modeled.
- The last 20 changes can be undone, until the page is reloaded or another tab changes the log. Undo says what it took back, and there's no Redo.

## Stet's parts
It uses the look, data_table, tree_view with movable, undo, uploads, icons, dialog, menus and toasts. It leaves out these:

- **zoomable,** since the map is text and buttons that fit the window, and scroll with the page.
- **sortable,** since the round's order comes from the pipe tree, which movable already rearranges.
- **tabs,** since the screens are links, so that Back works.
- **combobox,** since an outlet is picked from the map or from a menu that finds one as you type.
- **panes, tooltips and shortcuts,** since nothing needs resizing, and there are few commands, all in sight.
