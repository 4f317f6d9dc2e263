// The pieces of English that the readback and the reasons are made of.
import time { YearMonth }
import ../rules/calendar { DayKind }
import ../rules/days { Day, date_of, weekday_of }
import ../rules/link { Link }
import ../rules/position { Position }

const ordinals: [Str; 10] = [
  "first", "second", "third", "fourth", "fifth", "sixth", "seventh", "eighth", "ninth", "tenth",
]

const numbers: [Str; 10] = [
  "one", "two", "three", "four", "five", "six", "seven", "eight", "nine", "ten",
]

fn ordinal_digits(number: Int) -> Text {
  suffix = match number % 10 {
    _ if number % 100 is 11..=13 => "th"
    1 => "st"
    2 => "nd"
    3 => "rd"
    else => "th"
  }

  "{number}{suffix}"
}

pub fn ordinal(number: Int) -> Text { ordinals.get(number - 1) else return ordinal_digits(number) }

// Gives "three working days".
pub fn counted(count: Int, noun: Str) -> Text {
  if count == 0 { return "no {noun}s" }
  number = numbers.get(count - 1) else return "{count} {noun}s"
  if count == 1 { "one {noun}" } else { "{number} {noun}s" }
}

// Gives "a, b and c".
pub fn listed(items: [Text]) -> Text {
  if items.size <= 1 { return items.join("") }
  "{items[..items.size - 1].join(", ")} and {items[items.size - 1]}"
}

pub fn capitalized(text: Str) -> Text {
  initial = text.first_bytes(1)
  "{initial.upper_ascii()}{text[initial.size..]}"
}

pub fn month_name(month: time.Month) -> Str { time.month_names[month - 1] }

pub fn month_and_year(month: YearMonth) -> Text { "{month_name(month.month)} {month.year}" }

// Gives "8 January 2027".
pub fn plain_date(day: Day) -> Text {
  date = date_of(day)
  "{date.day} {month_and_year(date.year_month())}"
}

// Gives "Friday 8 January 2027".
pub fn full_date(day: Day) -> Text { "{weekday_of(day).title} {plain_date(day)}" }

// Gives "Fri 8 Jan", and adds the year if it isn't the one that the reader has in mind.
pub fn short_date(day: Day, usual_year: Int) -> Text {
  date = date_of(day)
  text = "{weekday_of(day).title[..3]} {date.day} {month_name(date.month)[..3]}"
  if date.year == usual_year { text } else { "{text} {date.year}" }
}

pub fn kind_name(kind: DayKind) -> Text {
  match kind {
    :day => "day"
    :working_day => "working day"
    :weekday(weekday) => weekday.title
  }
}

pub fn rank_name(nth: Int, is_from_end: Bool) -> Text {
  if not is_from_end { return ordinal(nth) }
  if nth == 1 { "last" } else { "{ordinal(nth)}-to-last" }
}

// Gives "2nd day" or "second-to-last Friday".
pub fn position_name(position: Position) -> Text {
  if position.kind == :day and not position.is_from_end {
    return "{ordinal_digits(position.nth)} day"
  }

  "{rank_name(position.nth, position.is_from_end)} {kind_name(position.kind)}"
}

// Gives "three working days before" or "the first Monday after".
pub fn offset_name(link: Link) -> Text {
  if link.kind is :weekday(weekday) {
    "the {ordinal(link.count)} {weekday.title} {link.direction.name}"
  } else {
    "{counted(link.count, kind_name(link.kind))} {link.direction.name}"
  }
}

expect [1, 10, 11, 12, 13, 21, 22, 23, 111].map(ordinal).join(" ")
  == "first tenth 11th 12th 13th 21st 22nd 23rd 111th"

expect [0, 1, 10, 11].map(count => counted(count, "day"))
  == ["no days", "one day", "ten days", "11 days"]
