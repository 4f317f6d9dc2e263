import test_tabs { BrowserTab, css, open_tab }

// Returns the column and row of each end of a month's nth arrow.
fn ends(tab: BrowserTab, month: Str, nth: Int) -> List<Int> {
  path = tab.attribute(css("[aria-label={month}] .arrow:nth-of-type({nth})"), "d") else ""
  numbers = path.replace("M", "").replace("Q", "").words().list().filter_map(it => it.to_int())
  [0, 1, 4, 5].map(at => numbers[at] / cell)
}

test "an arrow leads from the planned day to the shifted one" with test_tabs {
  tab = open_tab("/")
  expect tab.count(css(".arrow")) == 7
  expect ends(tab, "February", 1) == [0, 2, 4, 1]  // From Monday the 15th to Friday the 12th.
  expect ends(tab, "February", 2) == [6, 3, 4, 3]  // From Sunday the 28th to Friday the 26th.
}

test "a shift into another month is drawn in both" with test_tabs {
  tab = open_tab("/")
  tab.type("Position 1", "first")
  expect ends(tab, "July", 1) == [6, 4, 4, 4] and ends(tab, "August", 1) == [6, 0, 4, 0]
}
