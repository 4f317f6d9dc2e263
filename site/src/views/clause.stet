// The controls that several clauses share.
import time
import ../rules/calendar { DayKind }
import ../rules/clearance { TakenResponse }
import ../rules/days { Weekday }
import ../rules/shift { Response }
import ../words/phrases { kind_name, month_name }
import ../words/shifts { ShiftKind, response_name }

const kinds: List<DayKind> =
  [DayKind.day, :working_day] + Weekday.all.map(it => DayKind.weekday(it))

pub view Clauses(title: Str, children: view()) {
  <section class="clauses" aria-label={title}><h3 class="eyebrow">{title}</h3>children()</section>
}

// One line of the sentence, with its opening words and then its menus. A wordy one has a single
// menu, which goes below those words if its longest choice doesn't fit beside them.
pub view Clause(lead: Str, is_wordy: Bool = false, children: view()) {
  <div class="clause" class.wordy={is_wordy}>
    <span class="lead">{lead}</span><div class="menus">children()</div>
  </div>
}

pub view KindMenu(label: Str, kind: DayKind, is_plural: Bool = false, on.pick: DayKind) {
  <select aria-label={label} value={kinds.find(kind) else 0} on.change={on.pick(kinds[value])}>
    for i, choice in kinds key i {
      <option value="{i}">"{kind_name(choice)}{if is_plural { "s" } else { "" }}"</option>
    }
  </select>
}

pub view MonthMenu(label: Str, month: time.Month, on.pick: time.Month) {
  <select aria-label={label} value={month} on.change={on.pick(value)}>
    for choice in 1..=12 { <option value="{choice}">{month_name(choice)}</option> }
  </select>
}

pub view ResponseMenu(label: Str, kind: ShiftKind, response: Response, on.pick: Response) {
  <select aria-label={label} value={response} on.change={on.pick(value)}>
    for choice in Response.all {
      if kind == :taken_day and TakenResponse.of(choice) is none { continue }
      <option value={choice.name}>{response_name(kind, choice)}</option>
    }
  </select>
}

pub view WeekdayToggles(label: Str, chosen: [Weekday], on.pick: List<Weekday>) {
  <div class="weekdays" role="group" aria-label={label}>
    for weekday in Weekday.all {
      <button
        aria-label={weekday.title}
        aria-pressed={chosen.has(weekday)}
        on.click={on.pick(Weekday.all.filter(it => chosen.has(it) != (it == weekday)))}
      >
        {weekday.title[..2]}
      </button>
    }
  </div>
}
