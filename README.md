# Repeating Date Builder

A web page that turns clauses such as *the last working day of every second month* into dates. It reads each series back in plain English, and gives a reason for every date that's skipped or shifted. It has no server, and keeps your plan in the browser.

It's written in Stet, whose pages are experimental. It has only been tried in Chromium.

    stet run --watch    # serves it on port 8080
    stet test           # the page tests need Chromium
    stet prove
    stet release        # writes the site to site/dist

## Using it

- **Choose or add a series,** and set its clauses with the menus. The first visit has five examples.
- **Follows** hangs a series on another, as in *three working days before Payday*.
- **Keep clear of** keeps a series off the days that others have, as in *Board meeting keeps clear of Payday*.
- **Stay in its month** turns back a shift that would leave the month, so a payday on Saturday 1 May is on 3 May, and not 30 April.
- **Click any day** to see why it's in or out, and to skip, move or add it. The arrow keys go from day to day. **Dates and reasons** has the same year as a list.
- **Days off** sets the work week, the public holidays and your own. Each country keeps its own ticks while you choose another or "None", even for holidays of the same name, and they're all saved, backed up and undone with the plan.
- **Export** gives a year's dates to a calendar or a spreadsheet, and saves or restores a backup.
- **A cross** removes one thing, even at a double click.
- **Ctrl+Z** does what Undo does, and **Ctrl+Shift+Z** what Redo does, wherever the focus is, in Days off and a day's card too. In any other dialog, they leave the plan alone.
- **In a field with typing that doesn't count yet,** Ctrl+Z takes back all of that typing and nothing else, and Ctrl+Shift+Z brings it back. The words in a search box are such typing, and so is a holiday that you haven't added yet.

## The rules that it keeps

The proofs are in site/src/rules. They cover working out the dates from a plan, and say that any answer is right, though not that the page always reaches one. For every rule, these steps before and after that are only tested:

- That the page's controls set the right clauses, and make the right exceptions.
- Turning the work week and the holidays into days off.
- Saving, reloading, undo, and opening plans from earlier versions.
- The calendar, the list, the readback, the wording of the reasons, the figures and the downloads.

A date's *planned day* is the one that its pattern or its count gives, before any shift or move. A series' *parent* is the one that it hangs on. A day is *taken* if it's listed by a series to keep clear of, and *free* if it's a working day that isn't taken.

| Rule | Proved | Also only tested |
|-|-|-|
| A pattern gives the days that its clauses ask for | From its start to its end, it plans every day that it asks for, and no other. It uses just the days, weeks, months or years that are a whole number of intervals from its start. Its weekdays and months are the calendar's. | |
| Each series goes by its own clauses | Its dates come only from its own pattern or its count from its parent, its own choices and exceptions, the days off, and the dates of the series that it keeps clear of. | |
| Shifting one date never shifts the pattern behind later ones | Each planned date ends up just as it would if it were the only one. | |
| A series never lists a day twice | Its dates are in order with no repeats, and are exactly the days that something landed on. | |
| A month that lacks the day is skipped or clamped as you chose | If the month has the day, that's used. If not, skipping gives no date, and clamping gives the day of that kind where the count ran out, such as the fourth Friday for the fifth. A month with no day of that kind gets no date. Clamping never spills into another month. | |
| A shift goes the way you chose | Unless "Stay in its month" turns it back, a date shifts to the closest working day before or after, or to the nearest, as you asked. A tie goes to the earlier one. It gives up just if there's none within 730 days, on any side that it may go to. | |
| A date stays in its month | With the box ticked, each date is in the month of its planned day, or where you moved it. | |
| The box only turns back a shift that would leave the month | That shift goes the other way, to the closest working day, or to the closest free day if it's leaving a taken one. It gives up just if the month has no such day. Every other shift is as it would be with the box clear, so one that finds no day within 730 days still drops its date. | |
| Ticking the box and clearing it again changes no date | The plan then has the same series and days off, and the dates follow from those alone. | |
| A series keeps clear | No date is on a taken day, unless one of your moves or added dates names that day. Its clashes are exactly its dates on taken days. | |
| A date leaves a taken day the way you chose | It's canceled just if you chose that. Otherwise it goes to the nearest free day on a side that you allow, unless "Stay in its month" turns it back. A tie goes to the earlier one. It gives up just if there's none within 730 days. Keeping clear shifts no other date. | |
| Keeping clear only changes that series and those that depend on it | Changing what one series keeps clear of changes no other clause or day off, and no date of a series that doesn't depend on it. | |
| Changing "Keep clear of" and changing it straight back changes no date | The plan then has the same series and days off, and the dates follow from those alone. | |
| Choosing other public holidays and going back changes no date | The days off are then the same. A country's ticks change neither by choosing a country nor by a tick in another. | That a tick opens or closes its holiday |
| No series depends on itself | The plan is checked at every change and whenever it's read. That check lets through no loop of following and keeping clear, and no plan that names a missing series. | That the menus offer just the choices that it accepts |
| No good plan is refused for a loop | That check accepts every plan that has no loop, repeated id or missing series. | |
| A date is only dropped for a reason | A planned date that you didn't move goes where your choices for days off send it, and then where your choice for taken days does. It's only dropped if those drop it, or if an exception covers its planned day or a day that it shifts to. The exception that's blamed covers that day. | |
| A date avoids what you ruled out | Unless you placed it by hand, no date is on a day off that you said to avoid, or on a day that an exception skips. | |
| Every skipped or shifted date is told of | The reasons for a day or a year are given every date that passes through it, and two are only told as one if they pass through the same days and end alike. That leaves out some dates that are lost because the parent's was. | That those are left out just where the parent's day is listed or already explained |
| One series can hang on another | Each of the parent's listed dates is counted from, where it ended up, and no other day gives a date. A count covers exactly as many days of the kind as it was asked to, and only gives up if 730 days have too few. | |
| An added date is listed | It's on its day, whatever else is ruled out or taken. If you move it, it's where you last put it, unless you then skip that day. | |
| Moving a day takes its dates and no others | Moving a listed day puts each of its dates, added ones too, on the To day. Nothing else in the plan changes, and the series' other dates stay where they were, provided that none has the same id as one that moved. | That dates on different days never share an id, and moving a day that isn't listed |
| A moved date stays where you last put it | It's listed on the To day whatever the days off, the taken days and your choices for them. That holds unless you've since skipped that very day, the date that it's counted from isn't listed, or an edit of a pattern or a count has stopped the move. | What a later skip or removal does to the move itself, and that editing a series that it only keeps clear of doesn't stop it |
| A move that's back on the dates that it was made for has no others | A new move records the dates that it takes. Only for one move, through one edit: that record is kept, and if those dates are all there afterward, the move has each of them that has a day, and no other, whatever it had before. | That each move is put through this step with the right dates, and that nothing else spoils its record. What happens if only some are back, or one is reworded, or the date was moved on meanwhile |
| An edit doesn't hand a move another date | Only for one moved date, through one edit, and before the rule above has its say. While the date that it's on is still there, the move has that and no other. If an edit of its own series takes that away, it can only pass to dates that are planned on the same day, unless the edit brings its clause back. If a monthly or yearly pattern further up is edited, it never passes to another month or another of that pattern's days. | That each move is put through this step with the right dates, telling which day of the month was edited, and that a move does pass on when it should |
| A new start or end stops a move whose planned day it leaves out | Only the step that marks a move as stopped. It goes by the date's last planned day, and not by the To day. It clears the mark when the start and end take that day in again, unless another clause had stopped the move. | That each move is put through this step, and which dates are then listed |
| The readback names the date that moves | Each day that's found for a move is one that a date of its own is planned on or shifts to. Each of its dates that has a planned day passes through one of them. | That From is preferred to the planned day, and the wording |
| Changing a pattern or a count and changing it straight back changes no date | | All of it |
| An event keeps its id, and no two share one | | All of it |
| A delete takes just what you agreed to | It removes all the series that it's given or none, and no other. The only other change to a series is that those it's told of stop keeping clear of them. It goes ahead if none of those series has changed since, and what's left passes the check for loops and missing series. | That it's given the series that the question named, and that what's left does pass |

That a series is worked out before those that hang on it or keep clear of it is checked on every call.

The tests compare these with slow, separate models:

- Generated series, each with a follower.
- Runs of changes to three series, which make and remove every kind of exception, change the days off, edit patterns and counts, keep clear of each other and of a fourth, and save and read back. Their office always opens on some day, and a series never changes between a pattern and a count.
- Generated plans in the first format, whose model is of the page that saved them.
- Generated holidays of the office's own, and runs of choosing countries and ticking their holidays.

Other generated tests need no model. They follow a move through new days of the month, from a count to a pattern and back, and through detours of edits, skips, closures and reloads, and check that removing what's tagged "changes no date" changes none. They change each kind of clause and change it back, tick "Stay in its month" and clear it, reword and remove days of the month that are often the same, move the start and the end during closures, try loops of following and keeping clear, and compare calendar files' ids.

Page tests press both undo keys after changes in each field, from every control that Tab reaches and in every dialog, and double-click every cross that removes something.

## Keeping clear

- A series may keep clear of any number of others. A day is *taken* if one of those lists it, however it got there. A *free* day is a working day that isn't taken.
- The series has one choice for a date on a taken day: shift to the free day before (the default), the one after or the nearest, or cancel it. A tie goes to the earlier day.
- **The choices for days off apply first.** If they leave the date on a taken day, this choice applies from there. It only shifts to a free day, even in a series that keeps dates on days off. With none within 730 days, the date is dropped. "Stay in its month" limits this shift too.
- A series' own dates don't push each other, and a day that several land on is listed once. Taken days still count as working days in patterns and counts. Whatever hangs on the series, or keeps clear of it, goes by where its dates ended up.
- An exception that skips drops a date if it covers its planned day, the day that days off shift it to, or the free day that it then shifts to. A move's From may be any of the three.
- **A date that you add or move stays where you put it,** even on a taken day, whatever happens to this clause or to the other series. It's then a *clash*. Its card and its line in the list name the other series, and the year's figures count each day that has one. A moved date still needs the date that it's counted from, even if that's in the series that it keeps clear of.
- The card of each day that a date passes through, the list and both exports give every step, and name each series that had the day. The days that a shift only passes over aren't steps. A dropped date says why, and isn't exported.
- **No series depends on itself,** through any mix of following and keeping clear. The page offers no choice that would make a loop, and refuses a backup that has one or that names a missing series. A series may keep clear of the one that it follows.
- A delete asks first if a series that would remain keeps clear of any that would go, and names it. That series stays, and stops keeping clear of just those. One Undo restores it all.
- A duplicate keeps clear of the same series as its original, and nothing keeps clear of the duplicate.
- Changing this clause and changing it straight back changes no date in any series. The choice is remembered while the series keeps clear of nothing.

## Staying in its month

- Each series has a box, "Stay in its month". It's clear at first, and in earlier plans.
- A date's month is that of its planned day. In a series that follows another, that's the day that its count gives.
- **With the box ticked, every date is in its month, unless you added or moved it.** Those stay where you put them.
- If the choice for a holiday or a weekend would shift a date into another month, it shifts the other way instead, to the closest working day on that side. That goes for "before", "after" and "nearest". "Cancel it", "keep it there" and shifts within the month aren't affected.
- **A shift off a taken day turns back in the same way,** to the closest free day on the other side, since it could otherwise take the date out of its month.
- **If the other way leaves the month too, the date is dropped,** and says why. Its month then has no working day, or no free day. A date whose chosen shift finds no day within 730 days is dropped whether the box is ticked or not.
- The day that it would have gone to plays no part. It has no mark, and an exception there doesn't catch the date. A move that you made from that day while the box was clear keeps its date.
- The readback says that dates stay in their month. The card, the list and both exports say why a date went the other way. An event keeps its id.
- Ticking the box and clearing it again changes no date in any series. It's saved, backed up, duplicated and undone like the other clauses.

## Moved dates

- A move is made for the dates that its From day has at the time. Only an edit of a pattern or a count passes it to any other. From may be the planned day or any day that it shifted to.
- The date stays on the To day whatever happens to the days off, to the choices for them, or to where the date that it's counted from ends up. That holds even if days off leave its month without the day, or push that day past the start or the end. The day that it would now fall on says that it was moved.
- If the date that it's counted from is skipped or canceled, so is the moved date.
- Moving or skipping the day that a hand-placed date is on acts on that date. **A skip also covers any date that was planned on that day,** even if you'd placed another there by hand. So if you add Saturday 15 May and then skip it, the payday that shifted from there to the 14th goes too. A date that's moved twice has one move, from the day that it first left. Removing the skip of a moved date puts it back where you'd moved it.
- From stands for the dates that are listed on that day. If there are none, it stands for those that shifted off it or were dropped there, and failing that, for those that you moved away from it.
- **If you edit a series' own pattern or count, a move keeps its date just where that's still planned on the same day.** Otherwise it changes no date, until an edit brings back its clause or plans that day again. A series further down keeps its moves through a new count, or a new day of the month.
- **Whenever the dates that a move was made for are all there after an edit, it has those and no others,** whatever you changed between, even with a reload. That holds even if days off now plan them on another day.
- While they aren't all there, a move passes to all that an edit plans on its day, as when you change "month" to "day". But if any of those is a date that it was made for, even under a new count or a reworded day of the month, it passes to just those.
- A date that you move again has its move made anew, for the dates that it then has. While those aren't there, it goes back to the ones that it was made for earlier. An earlier plan didn't record what a move was made for, so it counts as made for the dates that it has when it's opened, and before that, for those that it had when the plan's last run of edits began.
- **When you edit the start or the end,** a moved date that days off have left without its day is judged by the day on which it was last planned, at the move or at a later edit. If that's outside them, the move changes no date, until they take that day in again.
- A change to days off may bring back a move that an edit stopped, by giving its date a day again. Say that a closure leaves March without the working day that you moved, and you then choose to skip such months. The move changes no date while the closure is there, and is back on its To day without it.
- **A move further down follows the day of the month that you're editing,** even if that's the same as another of the series' days on the way. It never passes to that other day. Removing a day stops its moves. The next day that you add takes the place of the last that you removed, so they come back if you make it the same again.
- While two days of the month are the same, they're still two dates, each with its own moves. A day that both land on is listed once.
- **Changing a clause and changing it straight back changes no date in any series,** even with a reload between. That holds after any number of edits of one series, until you edit another's pattern or count, add a series, or change an exception or the days off. The clauses have to read as before, so put back a count that "Follows" has reset, or a "15th" that a weekday has made "fifth".
- The readback only says that a date moves if it does. A move with no date "changes no date", there and in the list of exceptions, and one that's moved back is "kept in place".
- **Both name a moved date by its From day while it's still planned there or shifts there, and otherwise by the day on which it's now planned.** If a move has several such days, each is named, and if it has none, From is. If the only one is its To day, it's "kept in place".
- Plans and backups in the first format, where a move only named two days, open with the same dates. Each move then holds the dates that it was moving. So do those in the second format, which knew a day of the month by its wording. If two days were the same when that was saved, a move of one has both.

## Calendar files

- An event keeps its id through a rename, a move, a change to days off or to your choices for them, keeping clear of other series, staying in its month, a reload, and a backup and restore. So does an event that's counted from it. Editing a pattern or a count may change the ids of that series and of those below it.
- No two events of one plan share an id, even in different years' files, and a new series doesn't get the ids of one that you deleted.
- Where several dates of a series land on one day, there's one event. It has whichever of their ids sorts first.

## Limits

- A page from before series could keep clear, or stay in their months, opens a newer plan without that clause, and loses it at the next change. One from before countries kept their ticks loses those of the countries that aren't chosen, and it forgets which dates each move was made for.
- Calendar files from before events kept their ids have other ids, so a calendar adds a newer file's events beside theirs. Delete the old ones once.
- Files from two different plans can share ids, so keep them in different calendars. That includes a series that you add after going back, by Undo or an older backup, to before another was added.
- A file doesn't take a dropped date out of a calendar. Delete the event there if its date is skipped, canceled, merged with another or given a new id. A date that goes to another year is in that year's file.
- "Add another day" can add a day that the series already has, such as a second "last day". Until you change it, it lists that day again where you'd moved the first one away.
- When you change a weekly series' weekday, a move further down can depend on which you click first. Clearing the old weekday first can keep it, where choosing the new one first leaves it changing no date. Only that follower's own readback and exceptions say so.
- A date that's counted "before" another can end up after it, with no warning, if it keeps clear of that series and stays in its month. Its card has each step.
- An office that works Saturdays gets two days off for a United States holiday on a Saturday, since the Friday is "observed" too. Days off only lists the Saturday, and unticking that opens both.
- Restoring a backup replaces the plan without asking. Undo brings the old one back, but not after a reload.
- The examples aren't saved until your first change. If you leave them as they are and come back in a later year, they start in that year, and the earlier one has no dates.
- A name, a number or a date counts at Enter or on leaving its field, so a reload before that loses it.
- The plan is kept in the browser's local storage, and a browser that's killed can lose a minute of saves. A plan that can't be read is set aside there as "plan.unread" at the next change, with no way to download it. Keep a backup.

## What it decides where the brief is silent

- A series that hangs on another counts from where the parent's date **ended up**. If that date is skipped, so is its own.
- An exception that skips applies to the planned day **and** to each day that a date shifts to. So "Never in August" also drops a 1 September that shifts back into August, and says so.
- A date that you add or move stays where you put it, even on a day off or in a skipped month. Skipping a day replaces an earlier exception that added it, and moving one replaces an earlier skip or move of its dates. A skip also replaces a move from its day, unless the day lists another date or the moved one would no longer fall there.
- A holiday on a weekend follows the choice for holidays, unless that's "keep it there". A tie for the nearest working day goes to the earlier one.
- The start and the end limit the planned days, so a shift can cross them. Intervals count from the day, week, month or year of the start, and weeks begin on Monday.
- A month with no working days has no working day to clamp to, and is skipped. A shift or a count gives up after two years. Both say why.
- No pattern runs past 2099, so a date in the century's last two years that finds no free day sooner can shift into 2100, which isn't shown.
- The calendar runs from 2000 to 2099, and holidays repeat for a year beyond it. Public holidays follow today's rules in every year, so one-off holidays have to be added. A yearly holiday on 29 February falls on the 28th in other years.
- A date that shifts across the new year is a date of the year that it lands in, and is explained in both.
- A change in another tab clears this tab's undo history. If it changes a series that a delete's question names, or makes another hang on or keep clear of those that would go, nothing is deleted.

## The code

In site/src, rules/ works out the dates, words/ puts them into English, and views/ draws them. saved.stet, viewing.stet and today.stet have the state. undo_keys.stet hears Ctrl+Z for the whole page, so give any field that shows a saved value its `data-counted`. It sends a field an input event, which is the page's only use of the browser's Navigation port.

A *pattern* or a *link* asks for *slots*. Each slot is settled by itself into an *entry*, which records any shift off a day off, any shift off a taken day, and any exception. A shift that's *turned* went the other way to stay in its month. A *schedule* lists the days that its entries land on, and both the marks and the reasons are read from those entries.

A series' *sources* are those that it follows or keeps clear of, and are worked out first. Its *clearance* has the taken days, and the free days round them.

Each slot has an *id* that doesn't depend on the days off or the taken days, and a move keeps a *hold* on each id that it has. An edit may pass a hold to another id, so the move also saves the ids that it was *made for*. So add exceptions and read saved plans through rules/moves.stet, which makes the holds. A link gives a slot for each of its parent's entries, even a lost one, so that an edit can tell a skipped date from a clause that has gone.

A plan gives each day of the month a *number*, which is part of its dates' ids. It also saves a *trail*, which has the moves under each wording that the current run of edits has passed through. An event's id is made from its date's id as that's saved, so a change to that layout changes them all.

The page uses Stet's data table, tree view, undo, uploads, icons, dialogs, toasts, tabs, menus, tooltips, shortcuts, floating panel and the combobox's MultiSelect. It leaves out these:

- **extra/data_table, for the months.** They're grids of buttons, with nothing to sort or filter.
- **extra/panes.** The editor has one useful width, and on a phone the two halves interleave.
- **extra/sortable.** The series are arranged by what they hang on.
- **widgets/shortcuts' Listener.** It leaves Ctrl+Z to the browser in a field, and doesn't hear it in a dialog, so the page only uses that widget to name the keys.
- **widgets/combobox, for the other menus.** Each is a fixed list, for which a plain select does, and seven weekdays fit as toggles.
