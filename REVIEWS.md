# Reviews

## 8 January 2027, at 66f1b7b

Each input starts from the five examples of a first visit, in 2027, and was seen on the page in Chromium.

### Bugs

**1. Trying "day" and going back to "month" loses a payday, if another clause is edited between.**

- Input: Move Payday's 30 April to 28 April, and click "Add another day", which adds the last day. April has 15, 28 and 30. Change "month" to "day", set the end to 31 December 2027, and change "day" back to "month".
- Right: April has 15, 28 and 30, since an end in December can't matter to April. README.md says that a move "belongs to the dates that its From day has when it's made, and takes no other later".
- Seen: April has 15 and 28, with no warning. Removing the end brings the 30th back.
- README.md's Limits own up to this loss after a change to "an exception, the days off or another series" (question 1 below). None of those changes here.

**2. "Add another day" adds a day that the series already has.** This is minor.

- Input: Put Payday on the last day alone, move its 31 March to 25 March, and click "Add another day".
- Right: It adds some other day, as the button says, and as the comment on `add_position` does ("or else the first day that isn't there yet").
- Seen: The readback is "The last day and the last day of every month", and each click adds one more. 31 March is a payday again beside the 25th, until the new day is changed. The figures say "13 dates, 13 shifted, 11 merged".

### For the owner to decide

README.md names 1 and 4 to 8. It doesn't mention 2 or 3.

1. **Should a move be able to take a second date at all?** Do as in bug 1, but skip 3 November in place of setting the end: 30 April is lost. It happens in a follower too. Move Timesheets due from 27 to 20 April, and add the last day to Payday. The same three steps on Payday take Timesheets due from 12, 20 and 27 April to 12 and 20.
2. **Should looking at another country's holidays forget which ones you work?** Untick Presidents' Day, so that Payday has 15 February. In "Public holidays", press the down arrow and then the up arrow. It's ticked again, and Payday has 12 February. Nothing says so. The code does this on purpose.
3. **Should a moved deadline depend on which weekday you click first?** Hang a series on Team meeting, the first Friday before, and move its 12 March to 11 March. Then change the meeting from Monday to Tuesday. Clicking Monday first keeps the 11th. Clicking Tuesday first gives the 12th, and only the follower's own page says that the move "changes no date". An earlier ticket called this a fault for days of the month.
4. **Should "Follows" remember the count?** Make Timesheets due five working days *after* Payday. In "Follows", press the up arrow and then the down arrow. It's now three working days *before*.
5. **Should a ticked date be dropped while its month has a free day?** Make Payday daily from 20 January. Keep Board meeting clear of it, shifting after, and tick "Stay in its month". January has no meeting, since nothing is free for 730 days after the 29th. End Payday on 31 December, and it has 19 January.
6. **Should two plans share event ids?** Rename Payday to Rent in a second browser. Its calendar file has all 24 of Payday's ids, so a calendar that's given both would take them for the same events. A later file also says nothing of a date that has been skipped, so a calendar would keep it.
7. **Should a plan that can't be read be downloadable?** With the saved text cut short, the page warns and shows the examples. At the next change the warning goes, and the old plan is only under "plan.unread" in the browser's storage.
8. **Should a name count before Enter?** Type "Salary" and reload, and it's "Payday".

### What else was tried, with nothing found

- About 6,000 random runs of 40 changes, through the rules: moves, skips, added dates, edits, following, keeping clear, the box, closures and regions. After each change the plan read back the same, the marks, cards and calendar files agreed with the dates, and no event id was repeated. A move of a listed day changed no other, and each edit could be changed straight back.
- On the page: the box together with keeping clear, the start of 2000, two tabs that move or delete the same thing, full storage, Ctrl+Z after its button has gone, values left half typed or out of range, and a phone's width.
- Backups that are cut short, have a loop or repeat an id, and the same one twice. Names with formulas, quotes, markup and Japanese, in both exports.
- Size: 40 weekly series that keep clear of each other take about a second an edit. A daily series and its follower take about 5 seconds an edit with 600 exceptions, or from 2000 with no working day at all.

## 8 January 2027, a second review, at 2761411

The code is the same as above, so that review's findings stand, and the numbers here go on from its own. Each input starts from the five examples, in 2027, and was seen on the released page in Chromium.

### Bugs

**3. Ctrl+Z after setting a date keeps that change, and takes back an earlier one.**

- Input: Choose Board meeting. Type 3 over the 2 in "Every", and press Enter. Type 30 June 2027 in "Ending", and press Enter. It has 29 January and 30 April. Press Ctrl+Z, and then click any day.
- Right: The end goes, and the meeting is still every third month, with four dates. That's what the Undo button does, and README.md says that "Ctrl+Z undoes a change".
- Seen: The end stays. The focus jumps to "Every", which goes back to 2, and the click saves that. The meeting is every second month, on 29 January, 31 March and 28 May, also after a reload. There's no message. The Undo button can bring the 3 back, until a reload.
- A name is lost in the same way. Rename Payday, step "Every" with the up arrow, press Ctrl+Z and click elsewhere: the interval stays, and the name is "Payday" again.
- If nothing was typed earlier, Ctrl+Z after setting a date does nothing. Nor does it just after "Duplicate", or while Days off is open.

### For the owner to decide

9. **Should skipping a hand-placed date also drop another payday?** Add Saturday 15 May to Payday, so that May has 14, 15 and 28. Skip 15 May by "Add an exception", and May has only the 28th. If you move 28 May to the 15th and skip that, May has no payday. README.md says that such a skip "acts on that date", but also that a skip covers a planned day, and the 14th was planned on the 15th.
10. **Should a deadline ever come after the day that it's "before"?** Put Payday on the 1st alone, and tick its box. Make Timesheets due two days before, counting every day, tick its box, and keep it clear of Payday. For the paydays of 4 January and 3 May, timesheets are due on 5 January and 4 May. Each step follows the rules and is on the card, but nothing warns of the result.
11. **Should a double click on a cross remove two things?** Skip Payday's 15 March, 15 April and 15 June, and double-click the first one's cross. The second goes too, so 15 April is a payday again, with no message. A pattern's days go in twos as well.
12. **Should an office that works Saturdays get two days off for one holiday?** Work Saturdays, and put Payday on the 25th alone. December's is on the 23rd, since Friday the 24th is "observed" as well. Days off only lists "Sat 25 Dec", and unticking that opens both days.
13. **Should restoring a backup ask first?** It replaces the plan at once, and says that Undo brings that back. After a reload, the replaced plan is gone for good.
14. **Should emptying "Ending" remove the end?** Delete its date and press Enter, and the date comes back. Only the cross removes it.
15. **Should the examples be saved at the first visit?** If you use them unchanged and come back in 2028, they start in 2028, and 2027 has no dates.
16. **Should an older page refuse a newer plan?** README.md names this limit. Keep Board meeting clear of Payday, and rename Payday in the page from before that clause. In today's page, five board meetings are back on paydays, with no warning.

### What else was tried, with nothing found

- The proved rules, on the released page: 630 random plans of five series, against a separate model in Python. They had every unit, region and choice, counts, keeping clear, the box, closures, skips and added dates, but no moves, in years from 2000 to 2099. The spreadsheets, the holidays, the marks and about 7,000 cards agreed with it, and no event id was repeated.
- Earlier plans: about 220, made by random moves, closures and edits on the pages of 2ee65c3, dc75c47 and f9f297b. Each opened with the same dates for 2027, and those from f9f297b with the same event ids.
- Time zones from UTC-11 to UTC+14, the arrow keys across the new year, the list's search, filter and pages, the calendar's print layout, and windows of 320 by 568 and 844 by 390.
- Choosing another series with a field half entered, impossible dates in the dialogs, and deleting every series.
- Size: a chain of 30 followers takes 0.2 seconds an edit. A move that holds 732 dates of a daily series' follower takes under 2 seconds an edit.
