# Quiet Taps

Quiet Taps is a flushing log for buildings where taps and showers go unused. You describe the pipework roughly, and log which outlet you ran and for how long. The page estimates how long the water has stood in each pipe, plans the next round, and prints a record of the intervals that were missed. Its figures come from your description, and say nothing about the water's quality.

It runs in the browser with no server. The log is kept in that browser alone, so download a backup from Settings now and then.

## Starting it
You need Stet and Node 22.15 or later. Run `stet run --watch` in this folder, and open http://127.0.0.1:8080. The page opens on a sample building, where you can try anything. To host it, run `stet release`, and serve site/dist from any folder.

## An example
This building has one main, which feeds a kitchen tap and a shower.

1. Press **Start your own**. Enter Mill Street as the building, leave the interval at 7 days, and press **Start**. The Pipework screen opens.
2. Press **Add pipe**. Name it Main, give it a length of 20 m and an inside diameter of 40 mm, and press **Add**. It holds 25.1 L.
3. Press **Add outlet**. Name it Kitchen, choose Sink tap, and enter 6 L/min, 5 m and 20 mm. The form shows 26.7 L from the supply, and a planned run of 5 min 30 s. Press **Add**.
4. Press **Add outlet** again. Name it Shower, choose Shower, and enter 6 L/min, 10 m and 20 mm. The form shows 28.3 L and 5 min 45 s. Press **Add**.
5. Open **Round**. Both outlets are due today, and it lists Kitchen for 5 min 30 s and Shower for 45 s. Shower takes less than Pipework said, because Kitchen's run will have cleared Main.
6. Run Kitchen for its time and tick it off, and then do the same for Shower. The map shows every pipe as fresh today, and the next round is in 7 days.
7. Open **Record**, which says that no interval was missed, and press **Print**. The printout has room to sign. If you come back 9 days later instead of 7, it lists each outlet as 2 days late, with one interval missed.

In Round, you can also open an outlet to use the stopwatch, enter another time or day, or mark it as inaccessible. The map's slider looks back and ahead. In **Runs**, you can search the log, correct or delete a mistake, and export it as CSV.

## Known limits
- A second Save, or each arrow key in Fed from, takes an Undo step and replaces the warning about lost flushes.
- A dialog that's left open overnight logs its run for the day shown in Day.
- A flush that's dated before its outlet was added can add lapses without warning.
- A new pipe near the supply undoes most past flushes.
- If you log a mistyped short run again, you have to log the runs that needed it again too.
- Copies of the page on one host share one log.
- On a phone, Pipework's list cuts long names, and a tall building's risers are hard to tap.
- Two tabs that save at once may lose a change, so work in one tab at a time.
- A browser has room for some tens of thousands of runs.
- Loops, tanks and the mixing of hot and cold water aren't modeled.
- Stet's pages are experimental, and this one has only been tried in Chromium.

## What's proved, and what's only tested
The rules below are marked as one or the other. A proved rule holds for every building and log, and the files named beside it, in site/src/rules, have its claims. In short, it's proved that a run refreshes only its own path, that a short run never resets a due date, that an inaccessible outlet stays overdue, and that the record has every late day.

The proofs stop at these places:
- Undo, a restored backup, a new building and another tab's save each replace the whole log, and the proofs don't cover that step. So undoing a mark lifts it.
- Today's credit is worked out again after a corrected time, a deletion, an edit or a restore, and the proofs take that answer as given. So which later flushes such a change undoes is only tested.
- The screens are only tested, both in what they pass to the rules and in what they draw. So are the forms, the stopwatch, today's date, and saving and reading a log.
- The claims about buttons and questions, in site/src/app.stet, rest on Stet's experimental model of pages.
- A proof says nothing about a call that crashes, as when a number overflows.

One test moves the water a milliliter at a time, to check that none is called fresher than it would be. Another compares the overdue list, the map, the record and today's credit with a plain model, through random series of changes. A third follows the example above.

## The rules
The rules in bold must always hold. They use these words, as the code does:
- An outlet's *path* is the pipes from the supply to it.
- A run's *credit* is the part of its path that an earlier flush has already cleared that day. A *flush* is a run that draws all the rest.
- A *mark* of no access is what makes an outlet inaccessible.
- A *lapse* is a spell of days on which an outlet was late.

### Pipework and water
Proved (network.stet, rejoin.stet, measures.stet, water.stet, logbook.stet):
- **Running an outlet refreshes only its own path.** A pipe has to be on that path both when the run was logged and today.
- Each stretch of pipe is dated by the newest run that reached it, at an outlet that's still there. A dead leg never looks refreshed, and the water at an outlet is dated by its last flush.
- From the sizes and flows that were given, a pipe's capacity is never underestimated, and a volume drawn is never overestimated.
- Every path leads back to the supply, and nothing branches off an outlet. An outlet keeps the day on which it was added, and never becomes a plain pipe.

Only tested:
- No two pipes or outlets can be given the same name, whatever its case.
- If a pipe has changed since a run stopped partway along it, the run fills the lesser of its two shares of that pipe.
- The map's colors go by today's interval, even on the slider's other days.
- The map gives each outlet's whole name and due date with no scrolling sideways, in windows from 390 px wide. A pipe that's too narrow for its name and age shows them when it's opened in Round.

### Runs
Proved (history.stet, logbook.stet, water.stet):
- **A run is judged twice,** by the pipework, flow and credit that it was logged with, and by today's. It's a flush, or clears a pipe, just when it drew enough by both.
- **Logging a short run never moves a due date, and nothing done later makes a flush of a run that was too short when logged.**
- Apart from today's credit, an outlet's runs change only when one is logged, corrected or deleted there. A run keeps the path, flow and credit that it was logged with.

Only tested:
- An edit, a correction or a deletion says how many flushes no longer count. Changing the pipework or the time back restores them.
- A run can't be dated in the future or over 3,650 days back, or be entered as a day or longer. One that's entered late is judged by the pipework when it's entered.
- Runs and the CSV show what a run drew, what it needed and what was already cleared when it was logged. They show today's figures if it's only those that make it too short.
- A timed run is kept, even through a reload, until it's logged or someone agrees to discard it. Closing the tab loses it.
- An outlet's dialog closes if another tab removes or renames the outlet, or renames the building. The time of a run that was being timed is then shown, to be entered by hand.

### Credit
**The order of logging stands for the order of running,** so log a day's runs in the order that they were made.

Proved (credit.stet, logbook.stet):
- **A new run gets credit only for pipes on its own path that another outlet's flush went right through that day,** unbroken from the supply. A short run gives it none, so short runs don't add up.

Only tested:
- A new run gets all the credit that it's due, from the flush that shares most with it, even on a past day. Its fresh water goes on from there, and if it's a flush, it gives credit in turn.
- Today's credit comes from earlier flushes that still count, for pipes that were on both paths when logged and still are. So one change can undo a chain of flushes.
- An outlet's dialog counts the pipes that are already cleared on the day that's entered, or today while the stopwatch runs. It never counts on stops that are yet to be run.

### Corrections and deletions
Proved (correction.stet, logbook.stet, water.stet, app.stet):
- **A correction changes the time and name of the chosen run alone, and never adds, drops or reorders runs.** Other runs can only gain or lose today's credit.
- **Correcting only a name changes no result, due date or age.**
- The log refuses a correction just when the run or its outlet has gone, the run has changed meanwhile, or a run that was too short when logged would become long enough. So a time that was mistyped as too short has to be deleted and logged again. A run that was long enough can be shortened and lengthened again, since the log keeps its first time.
- Only the correction form corrects a run, and only the Delete button deletes one.

Only tested:
- The form takes the same times and names as logging does, so a run of exactly 24 hours needs a new time. The name applies to that run, and not to new ones.
- A correction is also refused if its outlet or the building has been renamed or replaced meanwhile. A form that's out of date closes, and the page says why.

### Due dates and marks
Proved (schedule.stet, logbook.stet, status.stet, app.stet):
- A flush earns the interval in force on its day, even one that's set later that day. A flush on the due date is in time. An outlet that has never been flushed is due on the day that it was added.
- An interval applies from the day that it's set, and only a day's last setting counts. A shorter one brings forward the due date of an earlier day's flush, but not to before the day that it's set. A longer one never puts that date back.
- **An inaccessible outlet is listed as overdue.** So is every outlet that's past its date, and no other.
- **A mark stays until that very outlet is opened again,** which only the Open again button does.

Only tested:
- One interval covers the whole building, and is 7 days at first. Time is counted in whole local days.
- A change of interval or a removal counts from the day on which it's saved, and can't be backdated.

### The round
Proved (round.stet, timing.stet, measures.stet, logbook.stet, status.stet):
- The round comes no later than the first due date of an outlet that can be reached, or today if that has passed. It has every such outlet that's due by then. Inaccessible outlets are all listed beside it, and are never stops.
- The round, the overdue list and the list of outlets show each outlet at most once, with its own name, date and mark.
- Each time in the round is long enough for a flush. If a stop waits for another, its time is enough once that one has been flushed, and its longer time is enough without.
- **A tick never logs a run that's too short.** It logs a flush or changes nothing.

Only tested:
- A round follows the order of the pipework, and also takes in the outlets that fall due within a third of today's interval.
- A planned run is 20% longer than the least that would draw what's left of its path, rounded up to 15 seconds. Pipework's volume from the supply and its planned run are for the whole path, so the round's time can be shorter.
- Each stop's time counts on the flushes already logged for the round's day, and on the stops above it. So a round keeps its times when it's ticked in order.
- A stop that would take longer without those above it waits for the first of the ones that share most with it. Ticking it opens its dialog instead.
- A stop that would take over a day can't be ticked. Any other tick is accepted if its time is enough. If its line is out of date, as it may be just after midnight, the page says that nothing was logged.

### The record
Proved (missed.stet, schedule.stet, history.stet, logbook.stet, removal.stet):
- The record has every day of its period on which an outlet was late, in whole lapses that don't overlap. A lapse lasts until a flush or the outlet's removal. It counts one missed interval for each that it lasts, or part of one, by the interval in force on its due date.
- **Changing the interval or removing an outlet never changes which days the record shows as late,** up to and including that day.
- The period is as long as was asked for, but never begins before the first outlet was added or run, even if that outlet has been removed. The record lists the right interval for each of its days.
- The record's days for an outlet are just those of its runs in the period. A day counts as flushed just when one of its runs is a flush, and otherwise as too short.

Only tested:
- **The record never hides a flush behind a short run.** Each of those days has one dot, and where dots overlap, the flush is on top.
- **The record never cuts off an outlet's name,** or its "(removed)", on screen or on paper.
- A mark adds no missed interval until the due date has passed.
- The record gives the day on which an outlet was added or removed within its period, and says if it was inaccessible when removed. Outlets added on one day share a line, and a removed one has its own.

### Removed outlets
Proved (removal.stet, logbook.stet, app.stet):
- Removing a pipe needs a yes.
- A removed outlet is kept as it stood, with its runs and its mark, and nothing changes it afterward. Only one with no run, lapse or mark is forgotten.

Only tested:
- A removed outlet leaves the map, the round and the overdue list, and frees its name. Its lapses count in the record's totals, and its runs stay in Runs and the CSV, marked "(removed)".
- Its flushes go on giving credit along the path that it had, but only to runs that were logged before it was removed.
- **Credit that a correction or deletion has taken away never reaches another run through a removed outlet.** Its flush gives credit only while it drew all of its path that isn't cleared by flushes that still give credit. A run of its that reads as too short never gives any.
- **The sizes and flow that count for this are those of the moment when it was removed.** So removing an outlet never in itself changes another run's result.

### Saving, backups and Undo
Proved (logbook.stet, saving.stet, app.stet):
- Every run and mark belongs to an outlet, present or removed. No two runs share a number, and no new pipe takes a removed outlet's. The check on a backup catches any that breaks these rules.
- Replacing a saved log needs a yes, and so does any replacement once unreadable text has been found. Finding that text is only tested.
- A sample stays a sample whatever it's called, and a real log stays real.

Only tested:
- A yes covers only the question that was asked. If the log changes while that's open, a yes does nothing, and the page says so.
- A backup is also refused if its building has no name, if two of its pipes or outlets share one, or if its next pipe number or its count of runs ever logged is over 2^53. So is one with a run whose credit reaches into its outlet's own pipe, or whose place in the order of logging hasn't been given out. backup.stet has the whole rule.
- If the saved log can't be read, the page shows the sample, whose record says that it's made up. Settings can download each unreadable text, even after something else has been saved.
- **An unreadable log never stops a replacement that was agreed to from being saved.** The replacement is saved if it fits by itself, and the unreadable text is kept if there's room for both. Otherwise the text is deleted, as the question warns, and Undo doesn't bring it back.
- Nothing else deletes unreadable text, and it stays if the replacement can't be saved anyway. If it takes up so much room that saves fail, download a backup and restore it.
- The last 20 changes can be undone, until the page is reloaded or another tab changes the log. Undo says what it took back, and there's no Redo.
- A number that a field doesn't take stops its form, which says what the field takes.

### Older logs
These are all only tested.
- Runs that were saved without their pipework are taken as logged under the pipework saved with them. A run from before there was credit never gets any, but if it's a flush, it gives credit to new runs.
- An earlier version kept only the whole volume of a removed outlet's path, so a part of that path is measured as it was when the run was logged. Today's credit in such a log is worked out again when it's opened.
- A saved log still opens if an earlier version restored it from a backup that's now refused. Runs and marks that belong to no outlet are dropped, and clashing run numbers are given out again. A repeated name has to be changed before that log's backups can be restored.
- A log whose next run number is the largest possible goes on with numbers that it hasn't used.

## Working on it
`stet prove` proves the claims. `stet test` runs the tests, some of them in Chromium, and `--scripts` also checks that each screen prints dark on white.

In site/src, rules/ has the rules as plain functions, views/ has the screens, and store.stet saves and undoes changes. A file's tests are beside it. Tests that cross several screens are named for their subject, as backups.tests and undo.tests are, and their shared steps are in helpers.tests.

The page uses Stet's look, data_table, tree_view with movable, undo, uploads, icons, dialog, menus and toasts. It leaves out these parts:
- It has no zoomable, since the map is text and buttons that fit the window, and scroll with the page.
- It has no sortable, since the round's order comes from the pipe tree, which movable already rearranges.
- It has no tabs, since the screens are links, so that Back works.
- It has no combobox, since an outlet is picked from the map or from a menu that finds one as you type.
- It has no panes, tooltips or shortcuts, since nothing needs resizing, and the few commands are all in sight.
