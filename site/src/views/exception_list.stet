import ../rules/series { Series }
import ../saved
import ../words/readback { exception_name }
import ./exception_dialog { ExceptionDialog }
import ./removing { RemovableRows, RemoveButton }

pub view ExceptionList(series: Series) {
  var is_adding = false

  <ul class="exceptions" tabindex="-1">
    // An exception has no id, and an edit can change a move, so all the rows are new once one goes.
    <RemovableRows items={series.exceptions} identity={_ => series.exceptions.size}>
      view row(_, exception) {
        schedule = saved.almanac.schedules[series.id]
        (name, is_used) = (exception_name(exception, schedule), schedule.is_changed_by(exception))
        <li>
          <span>
            {name}
            if not is_used { " " <span class="badge warning">"changes no date"</span> }
          </span>
          <RemoveButton
            label="“{name}”"
            on.click={saved.change_series(series.id, it => it.remove_exception(exception))}
          />
        </li>
      }
    </RemovableRows>
  </ul>
  <div><button class="link" on.click={@is_adding = true}>"Add an exception"</button></div>
  if @is_adding {
    <ExceptionDialog on.add={saved.add_exception(series.id, value)} on.close={@is_adding = false}/>
  }
}
