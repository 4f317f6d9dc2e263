// The plan, which is kept in the browser. Other files can only change it through the functions
// here.
import storage
import ./rules/almanac { Almanac }
import ./rules/example { example_plan }
import ./today

live store = storage.slot("plan", example_plan(today.year))

pub live plan = @store.value
pub live almanac = Almanac(@plan)
