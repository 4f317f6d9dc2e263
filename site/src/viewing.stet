// What the person is looking at. None of this is saved.
import ./rules/days { Day, Span, date_of, day_of }
import ./rules/series { Series }
import ./saved
import ./today

var chosen_id = 0

// The day that the arrow keys move from, and that the card explains while it's open.
pub var cursor: Day = first_stop(today.year)
pub var is_card_open = false

pub live year: Int = date_of(@cursor).year

// The chosen series may have been deleted, perhaps in another tab.
pub live series: Series? = if saved.plan.find(@chosen_id) is some(chosen) {
  chosen
} else {
  saved.plan.series.first()
}

pub fn choose(id: Int) { @chosen_id = id }

fn first_stop(in_year: Int) -> Day {
  if Span.of_year(in_year).has(today.day) { today.day } else { day_of(in_year, 1, 1) }
}

pub fn show_year(wanted: Int) {
  @cursor = first_stop(wanted.clamp(days.first_year, days.last_year))
  hide_card()
}

pub fn go_to(day: Day) {
  if days.is_shown(day) { @cursor = day }
  Window.focus("day-{date_of(@cursor)}")
}

pub fn open_card(day: Day) {
  go_to(day)
  @is_card_open = true
}

pub fn hide_card() { @is_card_open = false }

// Hides the card, and gives the focus back to its day.
pub fn close_card() {
  hide_card()
  go_to(@cursor)
}
