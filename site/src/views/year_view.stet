// One year of the chosen series.
import icons { Icon }
import widgets/tabs
import ../rules/days
import ../rules/series { Series }
import ../rules/year { Tally, Year }
import ../saved
import ../today
import ../viewing
import ./date_table { DateTable }
import ./year_calendar { YearCalendar }

table Layout | title: Str {
  calendar   | "Calendar"
  list       | "Dates and reasons"
}

pub view YearView(series: Series) {
  var layout = Layout.calendar
  live shown = Year.of(saved.almanac.schedules[series.id], viewing.year)

  <section class="year" aria-label="Dates">
    <header>
      <YearPicker/>
      <Figures tally={@shown.tally()}/>
      if @layout == :calendar {
        <p class="hint">"Click any day to see why it's in or out."</p>
      }
      <tabs.Tabs
        id="layout"
        class="layouts"
        aria-label="Layout"
        items={Layout.all}
        selected={@layout}
        on.select={@layout = value}
      >
        view label(choice) { {choice.title} }
      </tabs.Tabs>
    </header>
    <tabs.Panel id="layout" class="panel">
      match @layout {
        :calendar => <YearCalendar series={series} shown={@shown}/>
        :list => <DateTable key={series.id} series={series}/>
      }
    </tabs.Panel>
  </section>
}

view YearPicker() {
  <div class="year-picker">
    <button
      class="ghost icon"
      aria-label="Previous year"
      disabled={viewing.year == days.first_year}
      on.click={viewing.show_year(viewing.year - 1)}
    >
      <Icon name={icons.chevron_left}/>
    </button>
    <h2 aria-live="polite">"{viewing.year}"</h2>
    <button
      class="ghost icon"
      aria-label="Next year"
      disabled={viewing.year == days.last_year}
      on.click={viewing.show_year(viewing.year + 1)}
    >
      <Icon name={icons.chevron_right}/>
    </button>
    if viewing.year != today.year {
      <button class="small" on.click={viewing.show_year(today.year)}>"This year"</button>
    }
  </div>
}

view Figures(tally: Tally) {
  <ul class="figures">
    <li>
      <b>"{tally.dates}"</b> if tally.dates == 1 { " date" } else { " dates" }
    </li>
    if tally.shifted > 0 { <li><b>"{tally.shifted}"</b>" shifted"</li> }
    if tally.clamped > 0 { <li><b>"{tally.clamped}"</b>" clamped"</li> }
    if tally.skipped > 0 { <li><b>"{tally.skipped}"</b>" skipped"</li> }
    if tally.merged > 0 { <li><b>"{tally.merged}"</b>" merged"</li> }
    if tally.clashes > 0 {
      <li>
        <b>"{tally.clashes}"</b> if tally.clashes == 1 { " clash" } else { " clashes" }
      </li>
    }
  </ul>
}
