// What the person is looking at. None of this is saved.
import ./rules/days
import ./rules/series { Series }
import ./saved
import ./today

var chosen_id = 0
pub var year: Int = today.year

// The chosen series may have been deleted, perhaps in another tab.
pub live series: Series? = if saved.plan.find(@chosen_id) is some(chosen) {
  chosen
} else {
  saved.plan.series.first()
}

pub fn choose(id: Int) { @chosen_id = id }

pub fn show_year(wanted: Int) { @year = wanted.clamp(days.first_year, days.last_year) }
