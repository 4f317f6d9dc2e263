// The plan, which is kept in the browser. Other files can only change it through the functions
// here.
import storage
import ./rules/almanac { Almanac }
import ./rules/example { example_plan }
import ./rules/plan { Plan }
import ./rules/series { Series }
import ./today

live store = storage.slot("plan", example_plan(today.year))

pub live plan = @store.value
pub live almanac = Almanac(@plan)

pub fn change(make_change: pure fn(edit Plan)) { @store.change(make_change) }

// Does nothing if another tab has just deleted the series.
pub fn change_series(id: Int, make_change: pure fn(edit Series)) {
  change(newest => {
    var series = newest.find(id) else return
    make_change(edit series)
    newest.put(series)
  })
}
