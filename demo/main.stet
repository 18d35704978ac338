// Counts a site's different visitors over three days, for each day of one week.

import time
import variety { Period }

data Visit { visitor: Text, at: Moment }

// Who came on each day. A real program would read its log.
const guest_book = ["ann bob ann", "bob cy", "ann bob", "di", "", "di eve", "eve ann"]

fn main() {
  monday = time.Date { year: 2027, month: 1, day: 4 }.start_of_day()
  var visits = List<Visit>()
  for day, names in guest_book {
    for visitor in names.words() { visits.push(Visit { visitor, at: monday + day * 24h + 12h }) }
  }

  periods = Period { start: monday, end: monday + 7 * 24h }.windows(size: 3 * 24h, step: 24h)
  lines = variety.by_time(visits, visit => visit.visitor, visit => visit.at, periods, describe)
  for line in lines { Console.print(line) }
}

fn describe(period: Period, window: variety.Window<Text>) -> Text {
  "From {time.date(period.start)}: {window.distinct_count()} visitors"
    + ", repeat: {names(window.seen_at_least(2))}"
    + ", top: {names(window.leaders())}"
    + ", new: {names(window.newcomers())}"
    + ", gone: {names(window.departures())}"
}

fn names(visitors: [Text]) -> Text {
  if visitors.is_empty() { "-" } else { visitors.join(" ") }
}
