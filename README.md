# Quiet Taps

A flushing log for buildings where taps and showers go unused. It estimates how long the water has stood in each pipe, plans the next round, and prints a record of the intervals that were missed. It runs in the browser with no server, and opens on a sample building.

- **Pipework.** Describe the pipes roughly, from the supply out to each outlet.
- **Round.** Run each outlet for its time and tick it off, or open it to use the stopwatch, enter another time or day, or mark it as inaccessible. The map colors each stretch of pipe by age, and its slider looks back and ahead.
- **Runs.** Search the log, correct or delete a mistake, or export it as CSV.
- **Record.** Print the missed intervals, with room to sign.

The log is kept in this browser alone, which has room for some tens of thousands of runs. Settings has backup and restore. **Two tabs that save at once may lose a change,** since a browser has no lock on its storage, so work in one tab at a time. The page's figures are estimates from your description, and say nothing about the water's quality.

    stet run --watch    # serves it at http://127.0.0.1:8080
    stet prove          # proves the claims
    stet test           # runs the tests, some of them in Chromium; --scripts adds the printouts' colors
    stet release        # writes the site to site/dist, to serve from any folder

It's written in Stet, whose pages are experimental. It has only been tried in Chromium.

## The rules, and what's proved
An outlet's *path* is the pipes from the supply to it. A run's *credit* is the part of its path that an earlier flush has already cleared that day. A *flush* is a run that draws all the rest. A *lapse* is a spell of days on which an outlet was late.

These rules are proved for every building and log. Their files are in site/src/rules/.

| Rule | Where |
|-|-|
| **Running a tap refreshes only its own path.** The pipe has to be on that path both when the run was logged and today. | water.stet |
| Each stretch of pipe is dated by the newest run that reached it, at an outlet that's still there. A dead leg never looks refreshed, and the water at a tap is dated by its last flush. | water.stet |
| **A run is judged twice:** by the pipework, flow and credit that it was logged with, and by today's. It's a flush, or clears a pipe, just when it drew enough by both. | history.stet, water.stet |
| **Logging a short run never moves a due date,** however the pipes and flow are described later. A flush gives its outlet a whole interval. Neither changes another outlet's runs. | logbook.stet |
| **Nothing done later makes a flush of a run that was too short when logged.** A run keeps the path, flow and credit that it was logged with, and only a correction changes its time. | logbook.stet, correction.stet, history.stet |
| **A correction changes the time and name of the chosen run alone, and never adds, drops or reorders runs.** Other runs can only gain or lose today's credit. | correction.stet, logbook.stet |
| The log refuses a correction just when the run or its outlet has gone, the run has changed meanwhile, or a run that was too short when logged would become long enough. Nothing changes then. | correction.stet |
| **Correcting only a name changes no result, due date or age.** | correction.stet, water.stet |
| **A new run gets credit only for pipes on its own path that another outlet's flush went right through that day,** unbroken from the supply. | credit.stet, logbook.stet |
| Each time in the round is long enough for a flush. If a stop waits for another, its time is enough once that one has been flushed, and its longer time is enough without. | timing.stet |
| **A tick never logs a run that's too short.** It logs a flush or changes nothing. | logbook.stet |
| **Changing the interval or removing an outlet never changes which days the record shows as late,** up to and including that day. | logbook.stet, removal.stet |
| An interval applies from the day that it's set. An outlet is late once it has stood for longer than the shortest interval in force between its last flush and yesterday. The record lists the right interval for each day. | schedule.stet |
| The record's days for an outlet are just those of its runs in the period. A day counts as flushed just when one of its runs is a flush, and otherwise as too short. | history.stet |
| A removed outlet is kept as it stood, and nothing changes it afterward. Only one with no run, lapse or mark of no access is forgotten. | removal.stet, logbook.stet |
| **An inaccessible outlet is listed as overdue.** So is every outlet that's past its date, and no other. | status.stet |
| **A mark of no access stays until that very outlet is opened again.** Removing the outlet keeps the mark, but takes it off the overdue list. | logbook.stet, removal.stet |
| An outlet's runs change only when one is logged, corrected or deleted there, apart from today's credit. An outlet keeps the day on which it was added, and never becomes a plain pipe. A sample stays a sample, and a real log stays real. | logbook.stet |
| Every run and mark belongs to an outlet, present or removed. No two runs share a number, and no new pipe takes a removed outlet's. The check on a backup catches any that breaks these rules. | logbook.stet, saving.stet |
| The round comes no later than the first due date of an outlet that can be reached, or today if that has passed. It has every such outlet that's due by then. Inaccessible outlets are all listed beside it, and are never stops. | round.stet |
| The round, the overdue list and the list of outlets show each outlet at most once, with its own name, date and mark. | status.stet, round.stet |
| The record has every day of its period on which an outlet was late, in whole lapses that don't overlap. A lapse lasts until a flush or the outlet's removal. It counts one missed interval for each that it lasts, or part of one, by the interval in force on its due date. | missed.stet |
| The record's period is as long as was asked for, but never begins before the log does. | missed.stet |
| From the sizes and flows that were given, a pipe's capacity is never underestimated, and a volume drawn is never overestimated. | measures.stet |
| After any adding, moving or removing, every path leads back to the supply, and nothing branches off an outlet. | network.stet, rejoin.stet |

These are proved of the page itself, in site/src/app.stet, and rest on Stet's experimental model of pages:
- Only the Open again button lifts a mark, only the correction form corrects a run, and only the Delete button deletes one.
- Removing a pipe needs a yes, and so does replacing a saved log with a backup or a new building. A replacement that's told it may delete unreadable text needs one too. That the yes was to the right question, that nothing else deletes such text, and that the log hasn't changed since, are only tested.

**Where the proofs stop**
- **Undo, a restored backup, a new building and another tab's save each replace the whole log,** and the rules above don't cover that step. So undoing a mark lifts it.
- **Working out today's credit is only tested.** It's worked out again after a corrected time, a deletion, an edit or a restore, and the proofs take the answer as given. So which later flushes such a change undoes, the count that the page gives, and what credit a removed outlet passes on aren't proved.
- It's only tested that a new run gets all the credit it's due, that a time in the round is no longer than it should be, and which stop waits for which. The same goes for a tick being accepted when its time is enough, and for a round keeping its times when it's ticked in order.
- The screens are only tested: that they pass the rules the right outlet, day, time and interval, and draw the answers. That includes the liters in Runs and the CSV, what the forms refuse, such as a correction after a renaming, that names are whole, and which of the record's marks is on top.
- Saving and reading a log are only tested. That includes refusing a damaged backup, checking its names and credits, mending a saved log, opening an older one, and making room when one can't be read.
- A proof says nothing about a call that crashes, as when a number overflows.

All the rest is only tested too, such as the record's totals, notes and dates of adding and removing, how far a run gets along a pipe that has since changed, the marks that the slider shows for earlier days, the order of the round, the stopwatch, today's date and Undo. One test moves the water a milliliter at a time, to check that none is called fresher than it would be, even after corrections, deletions and removals. Another compares the overdue list, the map, the record and today's credit with a plain model, through random series of changes. site/test/printing.py checks that each screen prints dark on white in dark mode.

## Credit
**The order of logging stands for the order of running,** so log a day's runs in the order that they were made.

- A flush clears its path for the rest of its day. A run at another outlet, dated that day and logged afterward, gets credit for the pipes that they share, unbroken from the supply. Of several flushes, it takes the one that shares most. Runs entered for a past day go by the same rule.
- The run's fresh water goes on from there, on the map too. It's a flush if it draws all the rest of its path, and then gives credit in turn. A run that's too short gives none, so short runs don't add up.
- A run has to be long enough both when it was logged and today, each with its own credit. Today's comes from earlier flushes that still count, for pipes that were on both paths when logged, and still are. So a deletion, a correction or an edit can undo a chain of flushes, and each says how many.
- A removed outlet's runs stay as they stood, and date no pipes. Its flushes can go on giving credit along the path that it had, but only to runs logged before it was removed.
- **Credit that a correction or deletion has taken away never reaches another run through a removed outlet.** Its flush gives credit only while it drew all of its path that isn't cleared by earlier flushes that still give credit. A run of its that reads as too short never gives any.
- **The sizes and flow that count for this are those of the moment when the outlet was removed,** whatever is resized or moved later. So removing an outlet never in itself changes another run's result. An earlier version kept only the path's whole volume, so if it removed the outlet, a part of the path is measured as it was when the run was logged. Today's credit in such a log is worked out again when it's opened.
- A run from an older log or backup never gets credit, even after an edit or a correction. If it's a flush, it gives credit to new runs.
- Each stop's time counts on the flushes already logged for the round's day, and on the stops above it being run. A stop that would take longer without those stops is waiting. It names the first of those that share most with it, and gives the longer time too. Ticking it logs nothing, and opens its dialog.
- A tick never logs a run that's too short. If its line is out of date, as it may be just after midnight, the page says that nothing was logged.
- An outlet's dialog shows and counts the pipes that are already cleared on the day that's entered, or today while the stopwatch runs. It never counts on stops that are yet to be run.

## Corrections
- **A correction changes the time and name of the chosen run alone, and never adds, drops or reorders runs.** The run keeps its outlet and day, and the pipework, flow and credit that it was logged with. Today's credit follows, for the runs after it.
- **Correcting only a name changes no result, due date or age.** No correction changes the name that goes on new runs.
- A run that was too short when logged can be given any name, and any time that would have been too short as well. A longer one is refused, since **a correction never makes a flush of a run that was too short when logged.** A time that was mistyped as too short has to be deleted and logged again. A run that was long enough can be shortened and lengthened again, so the log keeps its first time, though no screen shows that.
- The form takes the same times and names as logging does, so a run of exactly 24 hours needs a new time. A removed outlet's runs can't be corrected.
- The page says how many flushes no longer count, including the corrected one.
- A correction is refused if its run has been changed or deleted since the form was opened, or if its outlet or the building has been renamed or replaced. The form then closes, and the page says why. Other changes to the log don't stop it.

## What else it does
- One interval covers the whole building, and is 7 days at first. Time is counted in whole local days, and a flush on the due date is in time.
- An interval applies from the day that it's set, and only a day's last setting counts. Days before the first change keep the original interval. The record names each interval of its period, with its dates.
- A flush earns the interval in force on its day. A later, shorter interval brings that due date forward, but not to before the day that it's set. A later, longer one never puts it back.
- The map gives each outlet's whole name and its due date with no scrolling sideways, in windows from 390 px wide. Long names wrap, and the pipes shrink to make room. A pipe that's too narrow for its name and age goes without them, and opening it in Round shows both.
- An outlet that has never been flushed is due on the day that it was added, which editing it doesn't change.
- An inaccessible outlet is overdue from the moment that it's marked, until someone says that it's open again. The record only counts a missed interval once the date has really passed.
- A planned run is 20% longer than the least that would draw what's left of its path, rounded up to 15 seconds. Pipework's planned run is for the outlet's whole path, so the round's time can be shorter.
- A round also takes in the outlets that fall due within a third of today's interval. The colors go by today's interval too, even on the slider's other days.
- The log begins when its first outlet was added, or with its earliest run, even if that outlet has been removed.
- A lapse counts as one missed interval for each interval, or part of one, that it lasts, going by the interval in force on its due date.
- A run counts as a flush, or as having reached or cleared a pipe, only if it did so both by the pipework and flow when it was logged, and by today's. An edit that stops flushes from counting says how many, and changing it back restores them.
- A run that stopped partway along a pipe fills the lesser of its two shares of that pipe.
- Runs and the CSV show what a run drew, what was left for it to draw and what was already cleared when it was logged, or today's figures if it's only those that make it too short.
- Changes can't be backdated. A run that's entered late is judged by the pipework when it's entered, and an interval or a removal counts from the day on which it's saved.
- Runs in an older log or backup are taken as logged under the pipework saved with them.
- A removed outlet leaves the map, the round and the overdue list, and frees its name. Its lapses stay on the record as they stood, with an open one ending that day, and count in the totals. Its runs stay in Runs and the CSV, marked "(removed)", and can't be deleted. One with no run, lapse or mark leaves no trace.
- **The record never cuts off an outlet's name,** or its "(removed)", on screen or on paper.
- **The record never hides a flush behind a short run.** An outlet's line has one mark for each day on which it was run, and where the marks of nearby days overlap, the flush is on top.
- The record gives the day on which an outlet was added or removed within its period, and says if it was inaccessible when removed. Outlets added on one day share a line, and a removed one keeps its own.
- If the log changes while a question about removing or replacing is open, a yes does nothing, and the page says so.
- A timed run is kept, even through a reload, until it's logged or someone agrees to discard it. Closing the tab loses it.
- An outlet's dialog closes if another tab removes it, or renames it or the building. If a run was being timed, the time is shown, to be entered by hand.
- The sample stays a sample whatever it's called, and its record says that it's made up.
- If the saved log can't be read, the page shows the sample. Settings can download the unreadable text, even after something else has been saved, and has a button for each if there are several.
- **An unreadable log never stops a replacement that was agreed to from being saved.** After a yes to a backup or a new building, that's saved if it fits by itself, and the unreadable text is kept if there's room for both. Otherwise the text is deleted, as the question warns, and Undo doesn't bring it back. It never goes without a yes, or for a replacement that can't be saved anyway.
- Unreadable text that's kept takes up room, and no ordinary change deletes it. If saves fail for that reason, download a backup and restore it.
- A run can't be dated in the future or over 3,650 days back, or be entered as a day or longer.
- A number that a field doesn't take stops its form, which says what the field takes.
- A backup is refused if it has runs or a mark under anything but an outlet, or run numbers that clash. If an earlier version has already restored one, the saved log still opens. Those runs and marks are dropped, and clashing numbers are given out again.
- A backup is also refused if a run's credit reaches into its outlet's own pipe, or its place in the order of logging hasn't been given out.
- A log whose next run number is the largest possible goes on with numbers that it hasn't used. A backup whose next pipe number is over 2^53 is refused.
- The form asks for a name that no other pipe or outlet has, whatever its case. A backup with two such names is refused. A log that's already saved with them still opens, and one has to be renamed before its backups can be restored.
- Loops, tanks and mixing of hot and cold aren't modeled.
- The last 20 changes can be undone, until the page is reloaded or another tab changes the log. Undo says what it took back, and there's no Redo.

## Stet's parts
It uses the look, data_table, tree_view with movable, undo, uploads, icons, dialog, menus and toasts. It leaves out these:

- **zoomable,** since the map is text and buttons that fit the window, and scroll with the page.
- **sortable,** since the round's order comes from the pipe tree, which movable already rearranges.
- **tabs,** since the screens are links, so that Back works.
- **combobox,** since an outlet is picked from the map or from a menu that finds one as you type.
- **panes, tooltips and shortcuts,** since nothing needs resizing, and there are few commands, all in sight.
