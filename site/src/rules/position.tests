import ./days { month_of }
import ./fixtures { closed_on, on }

fn find(position: Position, month: Str, when_missing: WhenMissing) -> Pick {
  span = Span.of_month(month_of(on("{month}-01")))
  position.find_in(span, when_missing, closed_on(["2027-05-31"]))
}

test "the 29th of February is skipped or clamped, except in a leap year" {
  expect find(Position { nth: 29 }, "2027-02", :skip) == :missing
  expect find(Position { nth: 29 }, "2027-02", :clamp) == :clamped(on("2027-02-28"))
  expect find(Position { nth: 29 }, "2028-02", :skip) == :exact(on("2028-02-29"))
  expect find(Position { nth: 31 }, "2028-02", :clamp) == :clamped(on("2028-02-29"))
}

test "a fifth Friday clamps to the last, and a fifth from the end clamps to the first" {
  fifth = Position { nth: 5, kind: :weekday(:friday) }
  expect find(fifth, "2027-01", :skip) == :exact(on("2027-01-29"))
  expect find(fifth, "2027-02", :skip) == :missing
  expect find(fifth, "2027-02", :clamp) == :clamped(on("2027-02-26"))
  expect find(Position { ..fifth, is_from_end: true }, "2027-02", :clamp)
    == :clamped(on("2027-02-05"))
}

test "the last working day comes before a holiday and its weekend" {
  last = Position { nth: 1, kind: :working_day, is_from_end: true }
  expect find(last, "2027-05", :skip) == :exact(on("2027-05-28"))
}

expect Position { nth: 1, kind: :working_day }.pick([], :clamp) == :missing
