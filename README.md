# Repeating Date Builder

This web page is for someone who schedules paydays and meetings that follow awkward patterns, such as *the last working day of every second month*. You describe a series with menus, and the page marks its dates on a calendar, reads it back in plain English, and gives a reason for every date that's skipped or shifted. It has no server, and keeps your plan in the browser.

## Try it

The page is written in Stet, whose pages are experimental, and it has only been tried in Chromium. Run this command in the project's folder, and open http://127.0.0.1:8080.

    stet run --watch

A first visit shows five example series and the holidays of the United States. These steps add a sixth series, for invoices that go out at the end of every second month. The dates are those of 2027, so if the calendar shows another year, go to 2027 with the arrows beside it first.

1. Click **Add a series**, type `Invoices` as its name, and press Enter.
2. Type `2` beside **Every**, and press Enter. Beside **on the**, change "first" to "last".
3. The page now reads "The last day of every second month." The calendar marks 29 January, 31 March, 28 May, 30 July, 30 September and 30 November.
4. Click 31 May to see why it's missing. Its card says "Not in Invoices", and gives these reasons:

   > The last day of May is Mon 31 May.
   >
   > That's Memorial Day, so it shifts to the working day before, Fri 28 May.

5. Press Escape, click **Export**, choose "Invoices" in place of "All series", and click **For a spreadsheet (.csv)**. You get dates-2027.csv, which has six dates and begins like this:

```
Date,Weekday,Series,Outcome,Reason
2027-01-29,Friday,Invoices,Shifted,"The last day of January is Sun 31 Jan. Sunday isn't a working day, so it shifts to the working day before, Fri 29 Jan."
2027-03-31,Wednesday,Invoices,As planned,The last day of March is Wed 31 Mar.
```

From there, a day's card lets you skip, move or add that date, and the arrow keys go from day to day. **Dates and reasons** shows the same year as a list. **Follows** hangs a series on another, as in *three working days before Payday*, and **Keep clear of** keeps it off another's days. **Days off** sets the work week, the public holidays and your own. **Export** also writes a file for a calendar, and saves or restores a backup.

## What is proved, and what is only tested

Stet proves these things about working out the dates, for every plan. The proofs say that any answer is right, though not that the page always reaches one. [The rules](#the-rules) give the details.

- From its start to its end, a pattern plans every day of the calendar that its clauses ask for, and no other. A month that lacks the day is skipped or clamped as you chose. A count starts from each date that the other series lists, and covers just as many days as you asked for, unless there are too few.
- Shifting one date never shifts another in its series, and a series never lists a day twice. Its dates follow only from its own clauses and exceptions, the days off, and the series that it depends on.
- A date shifts the way that you chose, or turns back just where that would leave a month that it has to stay in, and it goes no further than it must. It's only dropped by your choices, by an exception that covers it, or for want of a day to shift to.
- Unless you placed it by hand, no date is on a day that you ruled out or said to keep clear of, or outside its month when it has to stay there. The clashes are exactly the dates on days that it keeps clear of.
- A date that you add is listed on its day until you move it. Moving a listed day takes its dates and no others, provided that no other date shares an id with them. Whatever the days off, a moved date stays where you last put it, unless you skip that day, the date that it's counted from is lost, or an edit stops the move.
- The reasons for a day or a year are given every date that passes through it, apart from some that are lost with the date that they're counted from. A move is named by days that its own dates pass through.
- Changing "Keep clear of", "Stay in its month" or the country, and changing it straight back, changes no date. Each country keeps its own ticks. Keeping clear changes no series that doesn't depend on that one.
- The check for loops accepts just the plans that have no loop, repeated id or missing series. A delete removes all the series that it's given or none, and its only other change is that those it's told of stop keeping clear of them. It goes ahead if none has changed since, and what's left passes that check.

**What an edit of a pattern or a count does to a move is mostly only tested.** Three of its steps are proved, each for one move through one edit. A move records the dates that it's made for, and has just those if they're all there afterward. Short of that, a moved date that's still there isn't swapped for another, and an edit of its own series only passes it to dates that are planned on the same day, unless that brings its clause back. An edit of a monthly or yearly pattern further up never passes it to another month, or to another of that pattern's days. A new start or end stops a move, or lets it go on, by its last planned day. It's only tested that each move is put through these steps with the right dates and the right day of the month, that nothing else spoils its record, that it passes on when it should, and that changing a pattern or a count straight back changes no date.

These are only tested too:

- The page's controls set the right clauses and make the right exceptions, the menus offer just the choices that make no loop, and a delete is given the series that its question named, and leaves a plan that passes the check.
- The work week, the holidays and their ticks give the right days off.
- Saving, reloading, undo, the crosses and opening older plans work as the rules say.
- The calendar, the list, the figures, the downloads and all the wording are right. That includes which lost dates go unexplained, and which day a move is named by.
- An event keeps its id, no two events share one, and nor do dates on different days.
- Moving a day that isn't listed, and skipping or removing a move, do what the rules say. Editing a series that another only keeps clear of doesn't stop that one's moves.

That a series is worked out after those that it depends on is checked on every call. To run the proofs and the tests yourself, use `stet prove` and `stet test`. The page's tests need Chromium.

## The rules

A date's *planned day* is the one that its pattern or its count gives, before any shift or move. A series' *parent* is the one that it follows. A day is *taken* if a series to keep clear of lists it, however it got there, and it's *free* if it's a working day that isn't taken.

### Patterns and counts

- A pattern uses the days, weeks, months or years that are a whole number of intervals from that of its start. Weeks begin on Monday. The start and the end limit the planned days, so a shift can cross them.
- If a month lacks the day, skipping gives no date, and clamping gives the day of that kind where the count ran out, such as the fourth Friday for the fifth. Clamping never spills into another month, so a month with no day of that kind gets no date, and says why.
- A series that follows another counts from where each of the parent's dates **ended up**. If that date is skipped or canceled, so is its own, even if you'd moved it. A count gives up if 730 days have too few of the right kind, and says so.
- Each planned date ends up just as it would if it were the only one. A day that several land on is listed once.
- The calendar runs from 2000 to 2099. A date that shifts across the new year belongs to the year that it lands in, and is explained in both.

### Days off

- A date on a holiday or a weekend is kept, canceled, or shifted to the closest working day before it, after it or on either side, as you choose. A tie goes to the earlier day. If there's none within 730 days on a side that it may go to, the date is dropped, and says why.
- A holiday on a weekend follows the choice for holidays, unless that's "keep it there".
- Public holidays follow today's rules in every year, so one-off holidays have to be added. Holidays repeat until the end of 2100, and a yearly one on 29 February falls on the 28th in other years.
- Each country keeps its own ticks while you choose another or "None", even for holidays of the same name.

### Keeping clear

- A series may keep clear of any number of others, including its parent. It has one choice for a date on a taken day: shift to the free day before (the default), the one after or the nearest, or cancel it. The choice is remembered while it keeps clear of nothing.
- **The choices for days off apply first.** If they leave the date on a taken day, this choice applies from there, with the same ties and the same 730 days. It only shifts to a free day, even in a series that keeps dates on days off.
- Taken days still count as working days in patterns and counts. Whatever follows the series, or keeps clear of it, goes by where its dates ended up.
- A date that you place by hand on a taken day is a *clash*. Its card and its line in the list name the other series, and the year's figures count each day that has one.
- **No series depends on itself,** through any mix of following and keeping clear. The page offers no choice that would make a loop, and refuses a backup that has a loop, a repeated id or a missing series.

### Staying in its month

- Each series has a box, "Stay in its month", which is clear at first, and in plans from before it. With it ticked, every date is in the month of its planned day, unless you moved it.
- A shift that would leave the month goes the other way instead, to the closest working day on that side, or to the closest free day if it's leaving a taken one. So a payday on Saturday 1 May is on 3 May, and not 30 April. The box changes no other shift.
- If the other way leaves the month too, the month has no such day, so the date is dropped and says why.
- The day that a date would have gone to plays no part. It has no mark, and an exception there doesn't catch the date. A move that you made from that day while the box was clear keeps its date.

### Exceptions

- An exception that skips drops a date if it covers the planned day or any day that the date shifts to. So "Never in August" also drops a 1 September that shifts back into August, and says so.
- **A date that you add or move stays where you put it,** even on a day off, on a taken day or in a skipped month. A moved date stays there whatever happens to the days off, the taken days, your choices for them, or where the parent's date ends up. That holds even if days off leave its month without the day, or push that day past the start or the end. Only a later skip of that very day, the loss of the parent's date, or an edit (below) takes it away.
- A move's From stands for the dates that are listed on that day. If there are none, it stands for those that shifted off it or were dropped there, and failing that, for those that you moved away from it. A date that's moved twice has one move, from the day that it first left.
- Moving or skipping the day that a hand-placed date is on acts on that date. **A skip also covers any date that was planned on that day.** So if you add Saturday 15 May and then skip it, the payday that shifted from there to the 14th goes too. Removing the skip of a moved date puts it back where you'd moved it.
- Skipping a day replaces an earlier exception that added it, and moving one replaces an earlier skip or move of its dates. A skip also replaces a move from its day, unless the day lists another date or the moved one would no longer fall there.

### Moves through edits

A move is *made for* the dates that its From day has at the time. Only an edit of a pattern or a count passes it to any other. Of the first three rules here, an earlier one overrules a later.

- **Changing a clause and changing it straight back changes no date in any series,** even with a reload between. That holds after any number of edits of one series, until you edit another's pattern or count, add a series, or change an exception or the days off. The clauses have to read as before, so put back a count that "Follows" has reset, or a "15th" that a weekday has made "fifth".
- **Whenever the dates that a move was made for are all there after an edit, it has those and no others,** whatever you changed between, and even if days off now plan them on another day. Moving a date again makes its move anew, for the dates that it then has. While those aren't there, it goes back to the ones that it was made for earlier.
- **Otherwise a move keeps a date that's still there, and one that has gone passes to all that the edit plans on the same day,** as when you change "month" to "day". If any of those is a date that it was made for, even under a new count or a reworded day of the month, it passes to just those. If there are none, it changes no date, until an edit brings back its clause or plans that day again.
- A series further down keeps its moves through a new count above it, and they follow a day of the month that you're editing. They never pass to another month or to another of that pattern's days, even one that reads the same. While two days of the month are the same, they're still two dates, each with its own moves.
- Removing a day of the month stops its moves. The next day that you add takes the place of the last that you removed, so they come back if you make it the same again.
- A new start or end judges a moved date by the day on which it was last planned, at the move or at a later edit, and not by its To day. If that's outside them, the move changes no date until they take that day in again. They don't bring back a move that another clause stopped.
- A change to days off may bring back a move that an edit stopped, by giving its date a day again. Say that a closure leaves March without the working day that you moved, and you then choose to skip such months. The move changes no date while the closure is there, and is back on its To day without it.

### Reasons and the readback

- The card of each day that a date passes through gives every step, and so do the list and both exports. They name each series that had a taken day, and say why a date went the other way. The days that a shift only passes over aren't steps. A dropped date says why, and isn't exported. The day that a moved date would now fall on says that it was moved.
- Two dates are only told as one if they pass through the same days and end alike. A date that's lost with its parent's goes unexplained if the parent's day is still listed, or is already explained.
- The readback says if dates stay in their month, and only says that a date moves if it does. A move with no date "changes no date", there and in the list of exceptions.
- Both name a moved date by its From day while it's still planned there or shifts there, and otherwise by the day on which it's now planned. If a move has several such days, each is named, and if it has none, From is. If the only one is its To day, as when it's moved back, it's "kept in place".

### Changing and saving the plan

- Every clause, exception and day off, with each country's ticks, is saved, backed up and undone with the plan. A duplicate has its original's clauses, so it keeps clear of the same series, and nothing keeps clear of it.
- A delete takes the series that follow the deleted one too. It asks first if there are any, or if a series that would remain keeps clear of any that would go, and names them. That series stays, and stops keeping clear of just those. One Undo restores it all.
- A change in another tab clears this tab's undo history. If it changes a series that a delete's question names, or makes another follow or keep clear of those that would go, nothing is deleted.
- A cross removes one thing, even at a double click.
- Ctrl+Z does what Undo does, and Ctrl+Shift+Z what Redo does, wherever the focus is, in Days off and a day's card too. In any other dialog, they leave the plan alone.
- In a field with typing that doesn't count yet, Ctrl+Z takes back all of that typing and nothing else, and Ctrl+Shift+Z brings it back. The words in a search box are such typing, and so is a holiday that you haven't added yet.
- A plan or a backup from any earlier version of the page opens with the same dates, and each move holds the dates that it was moving. If it knew a day of the month by its wording, and two days were the same, a move of one has both. If it didn't record what a move was made for, the move counts as made for the dates that it has, and before that, for those that it had when the plan's last run of edits began.

### Calendar files

- An event keeps its id through a rename, a move, a change to days off or to your choices for them, keeping clear, staying in its month, a reload, and a backup and restore. So does an event that's counted from it. Editing a pattern or a count may change the ids of that series and of those below it.
- No two events of one plan share an id, even in different years' files, and a new series doesn't get the ids of one that you deleted.
- Where several dates of a series land on one day, there's one event. It has whichever of their ids sorts first.

## Limits

**Editing**

- A name, a number or a date counts at Enter or on leaving its field, so a reload before that loses it.
- Only the cross removes an end. If you empty "Ending", its date comes back.
- Choosing "a pattern of its own" in "Follows" forgets the count, even in passing with the arrow keys. Following a series again starts from three working days before.
- "Add another day" adds the last day even if the series already has it. Until you change it, it lists that day again where you'd moved the first one away.
- When you change a weekly series' weekday, a move further down can depend on which you click first. Clearing the old weekday first can keep it, where choosing the new one first leaves it changing no date. Only that follower's own readback and exceptions say so.
- Large plans are slow to edit. In a review, an edit took about a second with 40 weekly series that keep clear of each other, and under two with a move of 732 dates. For a daily series and its follower, it took about five with 600 exceptions, or from 2000 with no working day at all.

**Dates**

- A date whose chosen shift finds no day within 730 days is dropped even if it stays in its month, and that month has a day for it on the other side.
- A date that's counted "before" another can end up after it, with no warning, if it keeps clear of that series and stays in its month. Its card has each step.
- An office that works Saturdays gets two days off for a United States holiday on a Saturday, since the Friday is "observed" too. Days off only lists the Saturday, and unticking that opens both.
- No pattern runs past 2099, so a date in the century's last two years that finds no free day sooner can shift into 2100, which isn't shown.

**Saving**

- The plan is kept in the browser's local storage, and a browser that's killed can lose a minute of saves. If it can't be read, the page warns you and shows the examples. At the next change the warning goes, and the plan is set aside there as "plan.unread", with no way to download it. Keep a backup.
- Restoring a backup replaces the plan without asking. Undo brings the old one back, but not after a reload.
- The examples aren't saved until your first change. If you leave them as they are and come back in a later year, they start in that year, and the earlier one has no dates.
- A page from before series could keep clear, or stay in their months, opens a newer plan without that clause and with no warning, and loses it at the next change. One from before countries kept their ticks loses those of the countries that aren't chosen, and it forgets which dates each move was made for.

**Calendar files**

- A file doesn't take a dropped date out of a calendar. Delete the event there if its date is skipped, canceled, merged with another or given a new id. A date that goes to another year is in that year's file.
- Files from two different plans can share ids, so keep them in different calendars. That includes a series that you add after going back, by Undo or an older backup, to before another was added.
- Files from before events kept their ids have other ids, so a calendar adds a newer file's events beside theirs. Delete the old ones once.

## The code

In site/src, rules/ works out the dates and has the proofs, words/ puts the dates into English, and views/ draws them. saved.stet, viewing.stet and today.stet have the state. `stet release` writes the site to site/dist.

A *pattern* or a *link* asks for *slots*. Each slot is settled by itself into an *entry*, which records its shift off a day off, its shift off a taken day, and any exception. A shift that's *turned* went the other way to stay in its month. A *schedule* lists the days that its entries land on, and both the marks and the reasons are read from those entries. A series' *sources* are those that it follows or keeps clear of, and are worked out first. Its *clearance* has the taken days, and the free days round them.

Each slot has an *id* that doesn't depend on the days off or the taken days, and a move keeps a *hold* on each id that it has. A plan gives each day of the month a *number*, which is part of its dates' ids. A link gives a slot for each of its parent's entries, even a lost one, so that an edit can tell a skipped date from a clause that has gone. An event's id is made from its date's id as that's saved, so a change to that layout changes them all.

| To | Go to |
|-|-|
| Add an exception | rules/moves.stet, which makes a move's holds |
| See what an edit does to a move | rules/move_edits.stet, which ranks the holds, the ids that a move was *made for*, and the *trail* of the current run of edits |
| Read a saved plan | rules/older_plans.stet, which lists the older formats and brings each up to date |
| Word either kind of shift | words/shifts.stet |
| Draw a field that starts with a value | views/fields.stet, whose fields tell the undo keys what has counted |
| Draw a list that has crosses | views/removing.stet, whose rows make a double click safe |
| Change the undo keys | undo_keys.stet. It sends a field an input event, which is the page's only use of the browser's Navigation port |

### The tests

Tests of the rules and the words share rules/fixtures.tests. Page tests act through using.tests, and read the page back through reading.tests. They run the example above, press both undo keys from every control that Tab reaches and in every dialog, and double-click every cross.

These files in rules/ compare the rules with slow models. Never merge a model, or a claim's spec function, with the code that it checks.

- model.tests generates a series and its follower.
- changes.tests generates runs of changes to three series, which make and remove every kind of exception, change the days off, edit patterns and counts, keep clear of each other and of a fourth, and save and read back. Their office always opens on some day, and a series never changes between a pattern and a count. The steps, the model and the driver each have a file beside it.
- first_format.tests generates plans in the first format, and its model is of the page that saved them.
- office.tests generates the office's own holidays, and runs of choosing countries and ticking their holidays.

Other generated tests need no model, and many start from the plans in rules/histories.tests. They follow a move through edits, skips, closures and reloads, change each kind of clause and change it back, try loops, and compare calendar files' ids.

### Stet's parts

The page uses Stet's data table, tree view, undo, uploads, icons, dialogs, toasts, tabs, menus, tooltips, shortcuts, floating panel and the combobox's MultiSelect. It leaves out these:

- **extra/data_table, for the months.** They're grids of buttons, with nothing to sort or filter.
- **extra/panes.** The editor has one useful width, and on a phone the two halves interleave.
- **extra/sortable.** The series are arranged by what they hang on.
- **widgets/shortcuts' Listener.** It leaves Ctrl+Z to the browser in a field, and doesn't hear it in a dialog, so the page only uses that widget to name the keys.
- **widgets/combobox, for the other menus.** Each is a fixed list, for which a plain select does, and seven weekdays fit as toggles.
