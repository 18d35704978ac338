// README.md's example of a feed that a server's requests share.

import cores
import threaded
import variety { FeedProblem, Period }
import ./common { second }

type Visitors { feed: variety.TimeFeed<Text> }

locked port Live = Visitors { record }

// Returns each period that the visit completes, and how many different visitors it had.
fn Visitors.record(edit self, visitor: Str, at: Moment) -> List<(Period, Size)> fails FeedProblem {
  @feed.add([visitor], name => name, _ => at, (period, window) => (period, window.distinct_count()))
}

test "two requests share a feed" {
  opened = Moment.epoch()
  with Live = Visitors { feed: variety.TimeFeed<Text>.endless(opened, size: 1s, step: 1s) } {
    // A server calls `http.serve` here, and each request's handler calls `Live.record`.
    expect Live.record("a", opened) == []
    expect Live.record("b", opened + 2s) == [
      (Period { start: opened, end: opened + 1s }, 1),
      (Period { start: opened + 1s, end: opened + 2s }, 0),
    ]
  }
}

// The rest isn't in README.md.

type ThreadedVisitors { feed: threaded.TimeFeed<Text> }

locked port ThreadedLive = ThreadedVisitors { record }

fn ThreadedVisitors.record(edit self, visitor: Str, at: Moment) -> List<(Period, Size)>
    fails FeedProblem {
  @feed.add([visitor], name => name, _ => at, (period, window) => (period, window.distinct_count()))
}

// Each request has its own visitor. Returns none for one that's refused as too early.
fn request(is_threaded: Bool, number: Int, at: Moment) -> List<(Period, Size)>? {
  name = "{number}"
  (if is_threaded { ThreadedLive.record(name, at) } else { Live.record(name, at) }) catch problem {
    expect problem == :item_too_early(0)
    return none
  }
}

test "requests on several cores get each period once, with just the visits that were accepted" {
  is_threaded = each(false, true)
  simulate(only: [], () => {
    with Live = Visitors { feed: variety.TimeFeed<Text>.endless(second(0), 1s, 1s) },
        ThreadedLive = ThreadedVisitors {
          feed: threaded.TimeFeed<Text>.endless(second(0), 1s, 1s),
        } {
      replies = cores.map([0, 1, 2, 3, 4], n => request(is_threaded, n, second(n / 2)))
      expect replies[4] is not none

      found = replies.flat_map(reply => reply else []).sorted_by(((period, _)) => period.start)
      expect found.size == 2
      for n, (period, count) in found {
        expect period == Period { start: second(n), end: second(n + 1) }
        expect count == replies[2 * n..2 * n + 2].count(reply => reply is not none)
      }
    }
  })
}
