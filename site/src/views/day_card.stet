// The card beside a day, which says why it's in or out.
import icons { Icon }
import widgets/floating
import ../rules/days { Day, date_of }
import ../rules/series { Series }
import ../saved
import ../viewing
import ../words/explain { Explanation, explain }
import ../words/phrases { full_date, short_date }
import ./day_actions { DayActions }

pub view DayCard(day: Day, series: Series) {
  live why = explain(day, series, saved.almanac)

  task close_on_press_outside {
    await Window.wait_for_press_outside("#day-card, .day")
    viewing.hide_card()
  }

  <floating.Panel
    id="day-card"
    anchor={:element("#day-{date_of(day)}")}
    placement={floating.Placement { align: :center, gap: 6 }}
  >
    <article role="dialog" aria-label="Why this day is in or out">
      <header>
        <div><h3>{full_date(day)}</h3><p class="day-kind">{day_kind(day)}</p></div>
        <button class="ghost icon small" aria-label="Close" on.click={viewing.close_card()}>
          <Icon name={icons.x}/>
        </button>
      </header>
      <Reasons why={@why} title={series.title()}/>
      <DayActions key={(series.id, day)} day={day} series_id={series.id}/>
      <OtherSeries day={day} chosen_id={series.id}/>
      <footer>
        <Neighbor label="Previous" day={@why.previous}/>
        <Neighbor label="Next" day={@why.next}/>
      </footer>
    </article>
  </floating.Panel>
}

fn day_kind(day: Day) -> Text {
  calendar = saved.almanac.calendar
  if calendar.holidays.get(day) is some(name) { return "Holiday: {name}" }
  if calendar.is_weekend(day) { "Weekend" } else { "Working day" }
}

view Reasons(why: Explanation, title: Str) {
  <div class="reasons" aria-live="polite">
    <p class="verdict" class.is-in={why.is_in}>
      <Icon name={if why.is_in { icons.circle_check } else { icons.circle_slash }}/>
      if why.is_in { "In {title}" } else { "Not in {title}" }
    </p>
    for i, story in why.stories key i {
      <ol>
        for step, sentence in story key step { <li>{sentence}</li> }
      </ol>
    }
    if why.remark is some(remark) { <p>{remark}</p> }
  </div>
}

view OtherSeries(day: Day, chosen_id: Int) {
  live others = saved.almanac.series_on(day).filter(it => it.id != chosen_id)

  if not @others.is_empty() {
    <p class="others">
      "Also on this day:"
      for other in @others {
        <button
          class="small ink-{other.color.name}"
          on.click={
            viewing.choose(other.id)
            viewing.go_to(day)
          }
        >
          <span class="dot"></span>{other.title()}
        </button>
      }
    </p>
  }
}

view Neighbor(label: Str, day: Day?) {
  if day is some(target) and days.is_shown(target) {
    <button class="link" on.click={viewing.open_card(target)}>
      "{label}: {short_date(target, viewing.year)}"
    </button>
  } else {
    <span class="muted">"No {label.lower_ascii()} date"</span>
  }
}
