// Twelve months, with the chosen series marked in full and a dot for each of the others.
import time { YearMonth }
import ../rules/days { Day, Span, Weekday, date_of, weekday_of }
import ../rules/series { Series }
import ../rules/year { Mark, Year }
import ../saved
import ../today
import ../viewing
import ../words/phrases { full_date, month_name }
import ./arrows { Arrowhead, Arrows }
import ./day_card { DayCard }

// More dots than this wouldn't fit under a day. Its tooltip names them all.
const max_dots = 4

pub view YearCalendar(series: Series, shown: Year) {
  <div on.keydown.escape={viewing.close_card()}>
    <div
      class="months"
      on.keydown={
        step = arrow_step(event.key) else return
        if event.alt or event.meta { return }
        event.prevent_default()
        viewing.go_to(viewing.cursor + step)
      }
    >
      for month in 1..=12 {
        <Month month={YearMonth { year: viewing.year, month }} chosen_id={series.id} shown={shown}/>
      }
    </div>
    if viewing.is_card_open { <DayCard day={viewing.cursor} series={series}/> }
  </div>
  <Arrowhead/>
  <Legend/>
}

table arrow_step(key: Str) -> Int? {
  "ArrowLeft"  => -1
  "ArrowRight" => 1
  "ArrowUp"    => -7
  "ArrowDown"  => 7
  else         => none
}

view Month(month: YearMonth, chosen_id: Int, shown: Year) {
  live span = Span.of_month(month)

  <div class="month" role="group" aria-label={month_name(month.month)}>
    <h3>{month_name(month.month)}</h3>
    <div class="initials" aria-hidden="true">
      for weekday in Weekday.all { <span>{weekday.title[..1]}</span> }
    </div>
    <div class="days">
      for day in @span.first..=@span.last {
        <DayButton day={day} mark={shown.marks.get(day)} chosen_id={chosen_id}/>
      }
      <Arrows month={@span} entries={shown.entries}/>
    </div>
  </div>
}

view DayButton(day: Day, mark: Mark?, chosen_id: Int) {
  live holiday = saved.almanac.calendar.holidays.get(day)
  live here = saved.almanac.series_on(day)
  live notes = (if @holiday is some(name) { [name] } else { [] }) + @here.map(it => it.title())
  live is_open = viewing.is_card_open and viewing.cursor == day

  <button
    id="day-{date_of(day)}"
    class="plain day"
    class.weekend={saved.almanac.calendar.is_weekend(day)}
    class.holiday={@holiday is not none}
    style.grid-column-start={Int(weekday_of(day)) + 1}
    aria-label={if mark is some(it) { "{full_date(day)}: {it.title}" } else { full_date(day) }}
    aria-current={if day == today.day { "date" } else { "false" }}
    aria-expanded={@is_open}
    tabindex={if viewing.cursor == day { 0 } else { -1 }}
    on.click={if @is_open { viewing.hide_card() } else { viewing.open_card(day) }}
    data-tip={
      if @notes.is_empty() or viewing.is_card_open { none } else { some(@notes.join(" · ")) }
    }
  >
    <span class="face" data-mark={mark?.name}>"{date_of(day).day}"</span>
    <span class="dots">
      for i, other in @here.filter(it => it.id != chosen_id) {
        if i < max_dots { <span class="dot ink-{other.color.name}"></span> }
      }
    </span>
  </button>
}

view Legend() {
  <ul class="legend" aria-label="Legend">
    for mark in Mark.all {
      <li><span class="face" data-mark={mark.name}></span>{mark.title}</li>
    }
    <li>
      <span class="face holiday"></span>"Holiday"
      if saved.plan.office.region != :nowhere { ": {saved.plan.office.region.title}" }
    </li>
    <li><span class="dot"></span>"Another series"</li>
  </ul>
}
