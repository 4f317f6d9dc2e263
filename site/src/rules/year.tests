import ./clearance { Clearance }
import ./date_id { DateId }
import ./fixtures { closed_on, on, written }
import ./position { Position }
import ./shift { DayOffRule }
import ./slot { Cause, Slot }

fn slot(day: Str, cause: Cause) -> Slot {
  Slot { id: DateId { origin: :beat(on(day)) }, day: on(day), cause }
}

fn schedule() -> Schedule {
  slots = [
    slot("2027-01-01", :beat),
    slot("2027-01-09", :beat),
    slot("2027-01-08", :beat),
    slot("2027-04-30", :clamped(Position { nth: 31 })),
    slot("2027-06-30", :missing(Position { nth: 31 })),
  ]
  calendar = closed_on(["2027-01-01"])
  Schedule(slots, DayOffRule {}, Clearance(:earlier, [], calendar), [], calendar)
}

test "a date that shifts across the new year is listed in one year and explained in both" {
  expect written(Year.of(schedule(), 2026).dates) == "2026-12-31"
  expect written(Year.of(schedule(), 2027).dates) == "2027-01-08 2027-04-30"
  expect Year.of(schedule(), 2026).marks[on("2026-12-31")] == :arrived
  expect Year.of(schedule(), 2027).marks[on("2027-01-01")] == :left
}

test "a year's marks and figures" {
  year = Year.of(schedule(), 2027)
  marks = ["01-08", "01-09", "04-30", "06-30"].map(day => year.marks[on("2027-{day}")])
  expect marks == [:planned, :left, :clamped, :skipped]
  expect year.tally()
    == Tally { dates: 2, shifted: 2, clamped: 1, skipped: 1, merged: 1, clashes: 0 }
}
