// Times three reports on a year of a busy site's log. Each prints a digest of all its answers, so
// that two builds can be compared.
//
//     stet build bench/main.stet -o tmp/bench && tmp/bench [VISITS]
//
// To time it on all cores, import `threaded as variety`.

import random
import variety { Period, Window }

data Visit { visitor: Text, page: Int, at: Moment }

const visitor_count = 3_000_000
const page_count = 100_000

// Returns a number below `count`, by Zipf's law: the nth is drawn about 1/n as often as the first.
fn draw(edit rng: random.Rng, count: Int) -> Int {
  rank = F64(count + 1).pow(rng.float()).to_int_clamped(1, count)
  rank * 7919 % count
}

fn log_of(year: Period, visit_count: Int) -> List<Visit> {
  var rng = random.new(1)
  gap = (year.end - year.start) / visit_count
  List.filled_by(visit_count, n => Visit {
    visitor: "visitor-{draw(edit rng, visitor_count)}.eu",
    page: draw(edit rng, page_count),
    at: year.start + gap * n,
  })
}

// A sum in which the order of the numbers matters.
type Digest { sum: Int = 0, total: Int = 0 }

fn Digest.add(edit self, number: Int) {
  @sum +%= number
  @total +%= @sum
}

fn Digest.add_name(edit self, name: Str) { @add(name.size + Int(name[name.size - 4])) }

fn describe_visitors(window: Window<Text>) -> Int {
  var digest = Digest {}
  digest.add(window.distinct_count())
  for name in window.seen_at_least(3) { digest.add_name(name) }
  for name in window.leaders() { digest.add_name(name) }
  for top in window.most_common(10) {
    digest.add_name(top.key)
    digest.add(top.count)
  }

  for name in window.newcomers() { digest.add_name(name) }
  for name in window.departures() { digest.add_name(name) }
  digest.total
}

fn describe_pages(window: Window<Int>) -> Int {
  var digest = Digest {}
  digest.add(window.distinct_count())
  for page in window.leaders() { digest.add(page) }
  for top in window.most_common(10) { digest.add(top.key + top.count) }
  for page in window.newcomers() { digest.add(page) }
  for page in window.departures() { digest.add(page) }
  digest.total
}

fn monthly_visitors(visits: [Visit], year: Period) -> List<Int> {
  months = year.windows(size: 30 * 24h, step: 24h)
  variety.by_time(visits, visit => visit.visitor, visit => visit.at, months, (_, window) => {
    describe_visitors(window)
  })
}

fn recent_pages(visits: [Visit]) -> List<Int> {
  variety.by_items(visits, visit => visit.page, size: 10_000, step: 1, describe_pages)
}

fn last_week(visits: [Visit], year: Period) -> List<Int> {
  days = Period { start: year.end - 7 * 24h, end: year.end }.windows(size: 24h, step: 1h)
  variety.by_time(visits, visit => visit.visitor, visit => visit.at, days, (_, window) => {
    Int(window.distinct_count())
  })
}

// Prints the digest, and logs the time.
fn run(title: Str, report: fn() -> List<Int> fails variety.Problem) {
  start = Clock.monotonic()
  answers = report()
  elapsed = Clock.monotonic() - start

  var digest = Digest {}
  for answer in answers { digest.add(answer) }
  Console.print("{title}: {answers.size} windows, digest {digest.total}")
  Log.line("{title}: {elapsed.ms()} ms")
}

fn main() {
  visit_count = Env.args().first()?.to_int() else 10_000_000
  year = Period { start: Moment.epoch(), end: Moment.epoch() + 365 * 24h }
  visits = log_of(year, visit_count)

  run("visitors", () => monthly_visitors(visits, year))
  run("pages", () => recent_pages(visits))
  run("last week", () => last_week(visits, year))
}
