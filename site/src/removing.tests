// The crosses that remove things.
import test_tabs { BrowserTab, css, open_tab, wait }
import ./reading { days_in, headline }
import ./using { add_exception, enter, move }

with test_tabs

const fifteenths = ["2027-03-15", "2027-04-15", "2027-06-15"]

fn spring(tab: BrowserTab) -> List<Text> { ["March", "April", "June"].map(it => days_in(tab, it)) }

fn skip_three(tab: BrowserTab) {
  for date in fifteenths { add_exception(tab, "Skip a date", [("Date", date)]) }
}

fn close_three(tab: BrowserTab) {
  tab.click("Days off")
  for date in fifteenths {
    tab.type("First day", date)
    tab.click("Add holiday")
  }
}

test "a double click removes one skip" {
  set_time_limit(120s)
  tab = open_tab("/")
  skip_three(tab)
  tab.double_click("Remove “Not on 15 March 2027”")
  expect spring(tab) == ["15 30", "30", "30"]
}

test "a double click removes one day of the month" {
  tab = open_tab("/")
  tab.click("Add another day")
  tab.double_click("Remove the 15th day")
  expect headline(tab) == "The 30th day and the last day of every month."
}

test "a double click removes one of the office's own holidays" {
  set_time_limit(120s)
  tab = open_tab("/")
  close_three(tab)
  tab.double_click(css(".closures li:first-child button"))
  expect spring(tab) == ["15 30", "14 30", "14 30"]
}

// Each list has neighbors, and some of those read alike.
fn tab_full_of_crosses() -> BrowserTab {
  tab = open_tab("/")
  tab.resize(1280, 1600)
  for _ in 0..2 { tab.click("Add another day") }
  tab.type("End", "2027-12-31")
  for name in ["Board meeting", "Team meeting", "Staff lunch"] { enter(tab, "Keep clear of", name) }

  skip_three(tab)
  close_three(tab)
  tab.press("escape")
  tab
}

fn click_in_place(tab: BrowserTab) {
  tab.pointer_down()
  tab.pointer_up()
}

// A double click has to leave what one click does, and two clicks a second apart remove the next
// thing too, if that has come to be under the pointer.
fn expect_one_at_a_time(tab: BrowserTab, cross: Str, has_next: Bool) {
  whole = tab.stored(:local, "plan")
  tab.click(cross)
  less_one = tab.stored(:local, "plan")
  expect less_one != whole
  if has_next {
    wait(1s)
    click_in_place(tab)
    expect tab.stored(:local, "plan") != less_one
    tab.press("ctrl+z")
  }

  tab.press("ctrl+z")
  wait(1s)
  tab.double_click(cross)
  expect tab.stored(:local, "plan") == less_one
  tab.press("ctrl+z")
  expect tab.stored(:local, "plan") == whole
  wait(1s)
}

test "a double click on any cross does what one click does" {
  set_time_limit(180s)
  tab = tab_full_of_crosses()
  tab.set_frame_rate(4)
  var crosses: List<(Text, Bool)> = [("Remove the end", false)]
  for name in ["Board meeting", "Team meeting", "Staff lunch"] {
    crosses.push(("Remove: {name}", name == "Board meeting"))
  }

  for nth in 1..=4 {
    crosses.push((css(".clause:has([aria-label='Position {nth}']) button"), nth < 4))
  }

  for nth in 1..=3 {
    crosses.push((css(".exceptions li:nth-child({nth}) button"), nth < 3))
  }

  // A new kind of cross has to be added here.
  expect tab.count(css("[aria-label^=Remove]")) == crosses.size
  for (cross, has_next) in crosses { expect_one_at_a_time(tab, cross, has_next) }

  tab.click("Days off")
  expect tab.count(css("dialog [aria-label^=Remove]")) == 3
  for nth in 1..=3 {
    expect_one_at_a_time(tab, css(".closures li:nth-child({nth}) button"), nth < 3)
  }
}

test "a click on a move's cross counts, though it first enters an end that stops the move" {
  tab = open_tab("/")
  tab.resize(1280, 1600)
  move(tab, "03-15", "03-17")
  tab.type("End", "2027-02-28")
  tab.click(css(".exceptions button"))
  expect tab.value("End") == "2027-02-28" and tab.count(css(".exceptions li")) == 0
}
