// Reads a series' clauses back as sentences.
import ../rules/days { Weekday }
import ../rules/exception { Exception, Move }
import ../rules/pattern { Pattern }
import ../rules/plan { Plan }
import ../rules/position { Position, WhenMissing }
import ../rules/schedule { Schedule }
import ../rules/series { Series }
import ../rules/shift { DayOffRule }
import ./phrases {
  capitalized, listed, month_name, offset_name, ordinal, plain_date, position_name,
}
import ./shifts { outcome }

pub fn parent_title(series: Series, plan: Plan) -> Text {
  link = series.link else return ""
  (plan.find(link.parent) else panic("a plan has every parent")).title()
}

pub fn titles(several: [Series]) -> Text { listed(several.map(it => it.title())) }

// The heart of the readback, such as "The last working day of every second month".
pub fn headline(series: Series, plan: Plan) -> Text {
  link = series.link else return capitalized(pattern_name(series.pattern))
  "{capitalized(offset_name(link))} {parent_title(series, plan)}"
}

// The rest of the readback, which has a sentence for each other clause.
pub fn small_print(series: Series, schedule: Schedule, plan: Plan) -> Text {
  var sentences = List<Text>()
  if series.link is none {
    pattern = series.pattern
    sentences.push(bounds(pattern))
    for position in pattern.uncertain_positions() {
      sentences.push(short_month(position, pattern.when_missing))
    }
  }

  sentences.push(days_off(series.days_off))
  others = plan.kept_clear_of(series)
  if not others.is_empty() {
    choice = outcome(:taken_day, series.keeps_clear.on_taken.response())
    sentences.push(
      "{series.title()} keeps clear of {titles(others)}, so a date on a taken day {choice}."
    )
  }

  if series.days_off.stays_in_month {
    sentences.push(
      "Dates stay in their month, so one that would shift out of it goes the other way."
    )
  }

  for exception in series.exceptions { sentences.push(effect(exception, schedule)) }
  if series.exceptions.any(it => it.places() is not none) {
    sentences.push("A date that's placed by hand stays where it's put.")
  }

  sentences.join(" ")
}

// Gives "every second month".
pub fn rhythm(pattern: Pattern) -> Text {
  if pattern.interval == 1 { return "every {pattern.unit.name}" }
  "every {ordinal(pattern.interval)} {pattern.unit.name}"
}

pub fn weekday_names(pattern: Pattern) -> Text {
  if pattern.weekdays.is_empty() { return "no day" }
  listed(Weekday.all.filter(it => pattern.weekdays.has(it)).map(it => "{it.title}"))
}

pub fn position_names(pattern: Pattern) -> Text {
  if pattern.positions.is_empty() { return "no day" }
  listed(pattern.positions.map(it => "the {position_name(it)}"))
}

fn pattern_name(pattern: Pattern) -> Text {
  match pattern.unit {
    :day => rhythm(pattern)
    :week => "{weekday_names(pattern)} of {rhythm(pattern)}"
    :month => "{position_names(pattern)} of {rhythm(pattern)}"
    :year => "{position_names(pattern)} of {month_name(pattern.month)}, {rhythm(pattern)}"
  }
}

fn bounds(pattern: Pattern) -> Text {
  start = plain_date(pattern.start.day_number())
  end = pattern.end else return "It starts on {start}."
  "It runs from {start} to {plain_date(end.day_number())}."
}

fn short_month(position: Position, when_missing: WhenMissing) -> Text {
  lacking = "A month with no {position_name(position)}"
  if when_missing == :skip {
    "{lacking} skips that date."
  } else {
    "{lacking} uses its {position_name(position.fallback())}."
  }
}

fn days_off(rule: DayOffRule) -> Text {
  (holiday, weekend) = (outcome(:day_off, rule.on_holiday), outcome(:day_off, rule.on_weekend))
  if rule.on_holiday == rule.on_weekend { return "A date on a holiday or a weekend {holiday}." }
  "A date on a holiday {holiday}, and one on a weekend {weekend}."
}

// An exception's name says what was asked for. This says what came of it.
fn effect(exception: Exception, schedule: Schedule) -> Text {
  match exception {
    :moved(move) if not schedule.is_changed_by(exception) =>
      "{attempt(move, schedule)} changes no date."
    :moved(move) if not schedule.entries.any(it => it.exception == exception) =>
      "{attempt(move, schedule)} leaves it on a day that you've since skipped."
    :skip(date) if schedule.has(date.day_number()) =>
      "{exception_name(exception, schedule)}, apart from a date that's placed there by hand."
    else => "{exception_name(exception, schedule)}."
  }
}

fn attempt(move: Move, schedule: Schedule) -> Text {
  (from, to) = (days_left(move, schedule), plain_date(move.to.day_number()))
  if from == [to] { "Keeping {to} in place" } else { "Moving {listed(from)} to {to}" }
}

fn move_name(move: Move, schedule: Schedule) -> Text {
  (from, to) = (days_left(move, schedule), plain_date(move.to.day_number()))
  if from == [to] { return "{to} is kept in place" }
  "{listed(from)} {if from.size == 1 { "moves" } else { "move" }} to {to}"
}

// A move that has no date with a planned day is known by its From day.
fn days_left(move: Move, schedule: Schedule) -> List<Text> {
  days = schedule.days_left_by(move)
  if days.is_empty() { [plain_date(move.from.day_number())] } else { days.map(plain_date) }
}

pub fn exception_name(exception: Exception, schedule: Schedule) -> Text {
  match exception {
    :skip(date) => "Not on {plain_date(date.day_number())}"
    :pause(first, last) =>
      "Not from {plain_date(first.day_number())} to {plain_date(last.day_number())}"
    :skip_month(month) => "Never in {month_name(month)}"
    :move(from, to) => move_name(Move { from, to, holds: [] }, schedule)
    :moved(move) => move_name(move, schedule)
    :extra(date) | :extra_again(date, _) => "Also on {plain_date(date.day_number())}"
  }
}
