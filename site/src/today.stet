// The date where the reader is, which keeps up if the page is left open overnight.
import locale
import time
import ./rules/days { Day, date_of }

pub var day = read_clock()
pub live year = date_of(@day).year.clamp(days.first_year, days.last_year)

fn read_clock() -> Day {
  now = Clock.now()
  (locale.local_date(now) else time.date(now)).day_number()
}

task keep_up {
  loop {
    await sleep(1m)
    @day = read_clock()
  }
}
