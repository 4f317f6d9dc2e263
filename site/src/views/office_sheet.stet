// The work week and the holidays, which all the series share.
import icons { Icon }
import widgets/dialog
import ../rules/days { PlanDate }
import ../rules/holidays { Region }
import ../rules/office { Closure, Office, can_close }
import ../saved
import ../viewing
import ../words/phrases { plain_date, short_date }
import ./clause { WeekdayToggles }
import ./removing { RemovableRows, RemoveButton }

pub view OfficeSheet(on.close) {
  <dialog.Sheet
    side={:left}
    class="office"
    aria-label="Days off"
    data-undoes=""
    on.close={on.close()}
  >
    <div class="stack">
      <header>
        <h2>"Days off"</h2>
        <button class="ghost icon" aria-label="Close" on.click={on.close()}>
          <Icon name={icons.x}/>
        </button>
      </header>
      <h3 class="eyebrow">"The office works on"</h3>
      <WeekdayToggles
        label="Work week"
        chosen={saved.plan.office.work_week}
        on.pick={saved.change(it => it.office.work_week = copy value)}
      />
      <PublicHolidays settings={saved.plan.office}/>
      <h3 class="eyebrow">"Your own holidays"</h3>
      <Closures closures={saved.plan.office.closures}/>
      <ClosureForm/>
    </div>
  </dialog.Sheet>
}

view PublicHolidays(settings: Office) {
  <h3 class="eyebrow">"Public holidays"</h3>
  <select
    aria-label="Public holidays"
    value={settings.region}
    on.change={saved.change(it => it.office.choose_region(value))}
  >
    for region in Region.all { <option value={region.name}>{region.title}</option> }
  </select>
  if settings.region != :nowhere {
    <ul class="public">
      for holiday in settings.region.holidays(viewing.year)
          key (holiday.name, holiday.is_substitute) {
        if holiday.is_substitute { continue }
        <li>
          <label>
            <input
              type="checkbox"
              checked={not settings.worked_holidays.has(holiday.name)}
              on.change={saved.change(it => it.office.observe(holiday.name, checked))}
            />
            {holiday.name}
          </label>
          <small class="muted">{short_date(holiday.day, viewing.year)}</small>
        </li>
      }
    </ul>
    <small class="muted">
      "These follow today's rules in every year. Untick any that you work, and add one-off holidays below."
    </small>
  }
}

view Closures(closures: [Closure]) {
  <ul class="closures" tabindex="-1">
    // A holiday is never edited, so it stands for itself.
    <RemovableRows items={closures} identity={it => it}>
      view row(_, closure) {
        <li>
          <div>{closure.name}<br/><small class="muted">{dates_of(closure)}</small></div>
          <RemoveButton
            label={closure.name}
            on.click={saved.change(it => it.office.closures.retain(other => other != closure))}
          />
        </li>
      }
    </RemovableRows>
  </ul>
}

fn dates_of(closure: Closure) -> Text {
  var text = plain_date(closure.first.day_number())
  if closure.last != closure.first { text += " to {plain_date(closure.last.day_number())}" }
  if closure.is_yearly { text += ", then yearly" }
  text
}

view ClosureForm() {
  var name = ""
  var from: PlanDate? = none
  var to: PlanDate? = none
  var is_yearly = false
  var is_refused = false

  fn submit() {
    first = @from else return
    last = @to else first
    @is_refused = not can_close(first, last)
    if @is_refused { return }
    closure = Closure {
      name: if @name.is_blank() { "Office Holiday" } else { @name.trim() },
      first,
      last,
      is_yearly: @is_yearly,
    }

    saved.change(it => if not it.office.closures.has(closure) { it.office.closures.push(closure) })
    (@name, @from, @to, @is_yearly) = ("", none, none, false)
  }

  <form on.submit={submit()}>
    <label>"Holiday's name" <input placeholder="Office Holiday" value={edit @name}/></label>
    <div class="pair">
      <label>"First day" <input type="date" required value={edit @from}/></label>
      <label>"Last day, if later" <input type="date" value={edit @to}/></label>
    </div>
    if @is_refused {
      <p class="alert danger" role="alert">
        "The last day has to be within a year after the first."
      </p>
    }
    <div class="pair">
      <label><input type="checkbox" checked={edit @is_yearly}/>"Every year"</label>
      <button>"Add holiday"</button>
    </div>
  </form>
}
