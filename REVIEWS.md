# Reviews

## January 9, 2027, at 5de0ec5
I found one small bug, and no wrong due date, age or count. "The mill" is the building in TICKET.md's cases.

**What I tried,** on the built page in Chromium:
- Correcting the first of 48 ticks and correcting it back, on a later page of Runs, and while another tab corrects an earlier run. Odd numbers and names in the form and the CSV.
- Double taps and a held Enter on Delete, Escape and reload with the stopwatch running, midnight, and German in another time zone.
- Replacing a log and undoing that, restoring a backup twice and one cut short, a full storage, and a killed browser.
- Logs of up to 43,200 runs or 1,000 outlets, where no step took over 3 s. The record on a phone and as a PDF, which had all of 4,800 lapses.

### Bug
**The record cuts off outlets' names, so its lines can't be told apart.**
- **Input:** outlets called "Floor 1 women's washroom basin 1", "… basin 2" and "… basin 3", last flushed 12 days ago. Open Record in a window 1,920 px wide.
- **Right answer:** each missed interval says which outlet missed it, since that's what the record is for.
- **What it did:** all three lines of Missed intervals read "Floor 1 women's washroo…", and pointing at one shows no more. The name and mark of "Floor 1 washroom basin 1 (removed)" don't fit either.
- **On paper** that table is whole, but Each outlet's runs is cut. On A4, "North wing floor 1 accessible washroom basin 1" and "… basin 2" both print as "North wing floor 1 accessible washroom …".

### For the owner to decide
I saw each of these. They follow the rules as written, but could hurt.
1. **A time mistyped as too short can't be corrected, and nor can the runs that needed it.** In the mill, enter Kitchen as 33 s in place of 5 min 30 s, then Shower 1 min 30 s and Sink 30 s. Correcting Kitchen is refused. Deleting it and logging it again, as the page advises, leaves Shower and Sink due today, so they have to be entered again too. This is README.md's open question.
2. **Describing one more pipe near the supply undoes nearly every past flush.** With 48 basins and 12 clean weekly rounds, add a 0.1 m pipe at the supply and feed Main from it. The record goes from 0 missed intervals to 564. The page does say that 564 flushes no longer count, and offers Undo.
3. **A removed outlet keeps alive credit that a correction has taken away.** Tick all four in the mill, remove Shower, and correct Kitchen to 10 s. Sink's 30 s is still a flush, and Main and Floor are fresh today, though the three runs drew 13 L and Main holds 25 L.
4. **A longer interval puts back the dates of today's flushes.** Tick all four, and then set 30 days. They go from due in 7 days to due in 30, though Settings says that a longer interval "waits for each outlet's next flush".
5. **An outlet's dialog that's left open overnight logs for the day before.** Open Kitchen on its due date, and the next day press Use 5 min 30 s and Log run. It's logged as in time. The Day field shows the old date, but the message names no day.
6. **Storage fills at under 50,000 runs,** which is about three years of 300 outlets run weekly. A log of 46,500 was saved, and one of 49,500 wasn't. The page warns, but old runs can only be deleted one at a time, or by starting the building again.
7. **Two tabs can lose runs.** Ticking in both at the same moment lost one tick in 5 tries of 5, with no warning. And if one tab's save fails and another tab then saves, the first goes on failing even once there's room. It says so, but the backup that it offers lacks the other tab's runs.
