import ./fixtures { written }

fn listed(region: Region, year: Int) -> Text {
  written(region.holidays(year).map(it => it.day).sorted()).replace("{year}-", "")
}

test "Easter, including its earliest and latest years and the two that need a correction" {
  expect written([2000, 2008, 2027, 2038, 2049, 2076].map(easter))
    == "2000-04-23 2008-03-23 2027-03-28 2038-04-25 2049-04-18 2076-04-19"
}

test "the United States observes a Saturday on the Friday, even in the year before" {
  expect listed(:united_states, 2027)
    == "01-01 01-18 02-15 05-31 06-18 06-19 07-04 07-05 09-06 10-11 11-11 11-25 12-24 12-25"
  expect listed(:united_states, 2028).starts_with("2027-12-31 01-01 ")
}

test "England gives Christmas and Boxing Day a weekday each" {
  expect listed(:england, 2027) == "01-01 03-26 03-29 05-03 05-31 08-30 12-25 12-26 12-27 12-28"
  expect listed(:england, 2033).ends_with("08-29 12-25 12-26 12-27")
}

test "France and Germany have no substitutes" {
  expect listed(:france, 2027)
    == "01-01 03-29 05-01 05-06 05-08 05-17 07-14 08-15 11-01 11-11 12-25"
  expect listed(:germany, 2027) == "01-01 03-26 03-29 05-01 05-06 05-17 10-03 12-25 12-26"
}
