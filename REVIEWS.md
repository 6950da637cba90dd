# Reviews

## January 9, 2027, at 5de0ec5
I found one small bug, and no wrong due date, age or count. "The mill" is the building in TICKET.md's cases.

**What I tried,** on the built page in Chromium:
- Correcting the first of 48 ticks and correcting it back, on a later page of Runs, and while another tab corrects an earlier run. Odd numbers and names in the form and the CSV.
- Double taps and a held Enter on Delete, Escape and reload with the stopwatch running, midnight, and German in another time zone.
- Replacing a log and undoing that, restoring a backup twice and one cut short, a full storage, and a killed browser.
- Logs of up to 43,200 runs or 1,000 outlets, where no step took over 3 s. The record on a phone and as a PDF, which had all of 4,800 lapses.

### Bug
**The record cuts off outlets' names, so its lines can't be told apart.**
- **Input:** outlets called "Floor 1 women's washroom basin 1", "… basin 2" and "… basin 3", last flushed 12 days ago. Open Record in a window 1,920 px wide.
- **Right answer:** each missed interval says which outlet missed it, since that's what the record is for.
- **What it did:** all three lines of Missed intervals read "Floor 1 women's washroo…", and pointing at one shows no more. The name and mark of "Floor 1 washroom basin 1 (removed)" don't fit either.
- **On paper** that table is whole, but Each outlet's runs is cut. On A4, "North wing floor 1 accessible washroom basin 1" and "… basin 2" both print as "North wing floor 1 accessible washroom …".

### For the owner to decide
I saw each of these. They follow the rules as written, but could hurt.
1. **A time mistyped as too short can't be corrected, and nor can the runs that needed it.** In the mill, enter Kitchen as 33 s in place of 5 min 30 s, then Shower 1 min 30 s and Sink 30 s. Correcting Kitchen is refused. Deleting it and logging it again, as the page advises, leaves Shower and Sink due today, so they have to be entered again too. This is README.md's open question.
2. **Describing one more pipe near the supply undoes nearly every past flush.** With 48 basins and 12 clean weekly rounds, add a 0.1 m pipe at the supply and feed Main from it. The record goes from 0 missed intervals to 564. The page does say that 564 flushes no longer count, and offers Undo.
3. **A removed outlet keeps alive credit that a correction has taken away.** Tick all four in the mill, remove Shower, and correct Kitchen to 10 s. Sink's 30 s is still a flush, and Main and Floor are fresh today, though the three runs drew 13 L and Main holds 25 L.
4. **A longer interval puts back the dates of today's flushes.** Tick all four, and then set 30 days. They go from due in 7 days to due in 30, though Settings says that a longer interval "waits for each outlet's next flush".
5. **An outlet's dialog that's left open overnight logs for the day before.** Open Kitchen on its due date, and the next day press Use 5 min 30 s and Log run. It's logged as in time. The Day field shows the old date, but the message names no day.
6. **Storage fills at under 50,000 runs,** which is about three years of 300 outlets run weekly. A log of 46,500 was saved, and one of 49,500 wasn't. The page warns, but old runs can only be deleted one at a time, or by starting the building again.
7. **Two tabs can lose runs.** Ticking in both at the same moment lost one tick in 5 tries of 5, with no warning. And if one tab's save fails and another tab then saves, the first goes on failing even once there's room. It says so, but the backup that it offers lacks the other tab's runs.

## January 9, 2027, again, at 7eadfb4
I looked where the review above didn't, and found four bugs. None is a wrong due date, age or count of missed intervals.

**What I tried,** on the built page in Chromium:
- 1,530 random steps through the page's own forms, over passing days: logging, ticking, correcting, deleting, editing, moving, adding, removing, marks, intervals, Undo and reload. After each, the first page of Runs, the pipes' ages, which outlets were overdue and every lapse agreed with a separate model that I wrote.
- Pipework: dragging rows, Fed from by keyboard, saving twice, decimal points and commas in four languages, and odd names through a backup and restore.
- Towers of up to 40 floors on one riser, with 33,280 runs. Restoring took under 4 s, and every other step that I timed under 2 s.
- Searching and exporting Runs, the round's print layout, odd dates, blocked storage, an unreadable saved log, and two copies of the page on one host.

### Bugs
**1. Once a large saved log is unreadable, nothing can be saved again, not even its backup.**
- **Input:** a saved log of 24,960 runs (2.9 million characters), which I damaged by cutting off its last 5 characters in the browser's storage. Reload, download the unreadable log, restore a good backup of it, and say Replace it.
- **Right answer:** the backup is saved. It fitted before, the page's notice offers Restore a backup, and its question says "This replaces the saved log that can't be read."
- **What it did:** it said "Restored Tower.", with notices that it couldn't save and that "this is the sample building". A reload brought back the sample. Starting a new, empty building failed in the same way, and the page offers no other way out. With 19,200 runs, the restore was saved.

**2. After a second Save, Undo says that it took back an edit, and the edit stays.**
- **Input:** in the mill, tick all four. Change Main's length to 30 m and press Save. A second later, press Save again, and then Undo. A quick double click doesn't do it.
- **Right answer:** Main is 20 m, and all four are due in 7 days, since README.md has "Undo says what it took back".
- **What it did:** the second Save replaced "Saved Main. 3 flushes no longer count." with "Saved Main." Undo then said "Took back the changes to Main.", but Kitchen, Shower and Sink stayed due today. It takes a second Undo, which says the same, and nothing tells you that one is needed.

**3. The record draws a day with a flush as "Too short".**
- **Input:** in the mill, tick Kitchen, and then log 10 s there on the same day. Open Record.
- **Right answer:** Each outlet's runs shows that Kitchen was flushed that day, as it does for an outlet whose short run came first.
- **What it did:** the short run's ring wholly hides the flush's dot, on screen and in the print layout. So the sheet that's signed shows only a short run on the due date, and yet no lapse. Kitchen's due date is right.

**4. The map shows no outlet's name or due date in a building of nine floors.**
- **Input:** Main, then a riser of nine pipes in a row, each of which feeds a floor's pipe with six outlets. Open Round in a window 1,920 px wide.
- **Right answer:** each branch says which outlet it leads to. README.md says that the map is "text and buttons that fit the window".
- **What it did:** all 54 names and dates lie past the map's right edge, even the first floor's. It does scroll sideways, but its scroll bar is at its foot, 2,700 px down. Eight floors do the same at 1,366 px, and eleven on a phone.
- The map also cuts names off sooner than the record does. "Floor 1 washroom basin 1", "… 2" and "… 3" all read "Floor 1 washroom …".

### For the owner to decide
I saw each of these too.
1. **A flush dated before its outlet was added puts missed intervals on the record, with no warning.** In the mill, log 45 s at Yard and give last year by mistake. The page says only "Logged 45 s at Yard." The record goes from 0 missed intervals to 51, all before the day on which it says Yard was added.
2. **Fed from saves a move at each arrow key, so its warning can be lost.** Tick all four, select Shower, and press Up twice to reach Supply. The message that's left is "Moved Shower.", though Sink's flush no longer counts. Choosing Supply directly says so. Going back to Floor leaves Shower in a new place in the round.
3. **Two copies of the page on one host share one log.** README.md says that it can be served from any folder. I restored the mill at /a/, and /b/ then showed it. So a team with a folder for each building would replace one's log in starting the other's. The page does ask first.
