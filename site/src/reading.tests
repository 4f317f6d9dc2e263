// Helpers that read the page back. Those that act on it are in using.tests.
import test_tabs { BrowserTab, css }

pub fn headline(tab: BrowserTab) -> Text { tab.texts(css(".headline")).join("") }

pub fn figures(tab: BrowserTab) -> Text { tab.texts(css(".figures li")).join(", ") }

// The days of a month that are drawn as in the series.
pub fn days_in(tab: BrowserTab, month: Str) -> Text {
  is_in = "[data-mark]:not([data-mark=left]):not([data-mark=skipped])"
  tab.texts(css(".month[aria-label={month}] {is_in}")).join(" ")
}

pub fn marked(tab: BrowserTab, month: Str, mark: Str) -> Text {
  tab.texts(css(".month[aria-label={month}] [data-mark={mark}]")).join(" ")
}

pub fn reasons(tab: BrowserTab) -> List<Text> { tab.texts(css(".reasons p, .reasons li")) }

pub fn series_count(tab: BrowserTab) -> Int { tab.count(css("[role=treeitem]")) }

pub fn exceptions(tab: BrowserTab) -> List<Text> { tab.texts(css(".exceptions li")) }

// A calendar file's events by their ids, each as in "Payday 20270430". No two may share an id.
pub fn events_in(file: Text) -> Map<Text, Text> {
  lines = file.lines()
  ids = lines.filter_map(it => it.strip_prefix("UID:"))
  names = lines.filter_map(it => it.strip_prefix("SUMMARY:"))
  days = lines.filter_map(it => it.strip_prefix("DTSTART;VALUE=DATE:"))
  var events = Map<Text, Text>()
  for at, id in ids { events[id] = "{names[at]} {days[at]}" }
  expect events.size == days.size
  events
}
