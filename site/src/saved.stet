// The plan, which is kept in the browser. Other files can only change it through the functions
// here.
import storage
import extra/undo
import ./rules/almanac { Almanac }
import ./rules/example { example_plan }
import ./rules/exception { Exception }
import ./rules/moves
import ./rules/older_plans { read_plan }
import ./rules/plan { Plan }
import ./rules/series { Series }
import ./today

var history = undo.History<Plan>.new()

// Undo would erase another tab's work, so its change ends this tab's history.
live store = storage.slot(
  "plan",
  example_plan(today.year),
  from_text: read_plan,
  on.outside_change: @history.clear(),
)

pub live plan = @store.value
pub live almanac = Almanac(@plan)
pub live is_unreadable = @store.is_unreadable
pub live can_undo = @history.can_undo()
pub live can_redo = @history.can_redo()

// Returns whether that made any difference.
pub fn change(make_change: pure fn(edit Plan)) -> ignorable Bool {
  @store.read_again()
  before = copy @plan
  @store.change(make_change)
  if @plan == before { return false }
  @history.record(before)
  true
}

// Does nothing if another tab has just deleted the series.
pub fn change_series(id: Int, make_change: pure fn(edit Series)) {
  change(newest => {
    var series = newest.find(id) else return
    make_change(edit series)
    newest.put(series)
  })
}

pub fn add_exception(series_id: Int, made: Exception) {
  change(newest => moves.add_exception(edit newest, series_id, made))
}

pub fn undo_change() {
  @store.read_again()
  var version = copy @plan
  if @history.undo(edit version) { @store.set(version) }
}

pub fn redo_change() {
  @store.read_again()
  var version = copy @plan
  if @history.redo(edit version) { @store.set(version) }
}
