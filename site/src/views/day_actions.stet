// The card's shortcuts for making an exception of its day, or taking one back.
import ../rules/days { Day, PlanDate, date_of }
import ../rules/exception { Exception }
import ../rules/schedule { Schedule }
import ../saved
import ../viewing
import ../words/readback { exception_name }
import ./exception_dialog { ExceptionDialog }

pub view DayActions(day: Day, series_id: Int) {
  var is_moving = false
  live date: PlanDate = date_of(day)

  fn add(made: Exception) {
    saved.add_exception(series_id, made)
    viewing.go_to(day)
  }

  fn remove(made: Exception) {
    saved.change_series(series_id, it => it.remove_exception(made))
    viewing.go_to(day)
  }

  <div class="row">
    schedule = saved.almanac.schedules[series_id]
    if deciding_exception(schedule, day) is some(made) {
      <button class="small" data-tip={exception_name(made, schedule)} on.click={remove(made)}>
        "Remove the exception"
      </button>
    } else if schedule.has(day) {
      <button class="small" on.click={add(:skip(@date))}>"Skip this date"</button>
      <button class="small" on.click={@is_moving = true}>"Move it…"</button>
    } else {
      <button class="small" on.click={add(:extra(@date))}>"Add this date"</button>
    }
  </div>
  if @is_moving {
    <ExceptionDialog
      first_kind={:move}
      date={@date}
      on.add={add(value)}
      on.close={@is_moving = false}
    />
  }
}

// Finds the exception that put this day in or took it out, unless it covers other dates too.
fn deciding_exception(schedule: Schedule, day: Day) -> Exception? {
  is_in = schedule.has(day)
  for entry in schedule.entries {
    last_word = entry.exception else continue
    made = if entry.move is some(move) and day != entry.last_day() {
      Exception.moved(move)
    } else {
      last_word
    }

    decides = if is_in { entry.landing() == day } else { entry.path().has(day) }
    if decides and made is not :pause(_, _) | :skip_month(_) { return made }
  }

  none
}
