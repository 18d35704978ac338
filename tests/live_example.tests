// README.md's examples of a feed.

import variety

data Visit { visitor: Text, at: Moment }

fn describe(_period: variety.Period, window: variety.Window<Text>) -> Text {
  "{window.distinct_count()} here, new: {window.newcomers().join(" ")}"
}

test "the last ten minutes, every five" {
  opened = Moment.epoch()
  var feed = variety.TimeFeed<Text>.endless(opened, size: 10m, step: 5m)

  early = [Visit { visitor: "ann", at: opened + 1m }, Visit { visitor: "bob", at: opened + 6m }]
  expect feed.add(early, visit => visit.visitor, visit => visit.at, describe) == []

  late = [Visit { visitor: "cy", at: opened + 12m }]
  expect feed.add(late, visit => visit.visitor, visit => visit.at, describe)
    == ["2 here, new: ann bob"]

  // The site goes quiet, so a timer tells the feed how late it is.
  expect feed.advance_to(opened + 20m, describe) == ["2 here, new: cy", "1 here, new: "]
}

test "a visit may be up to two minutes late" {
  opened = Moment.epoch()
  var feed =
    variety.TimeFeed<Text>.endless_with_allowance(opened, size: 10m, step: 5m, allowance: 2m)

  // The first ten minutes are over, but a visit in them could still arrive.
  first = [Visit { visitor: "ann", at: opened + 10m }, Visit { visitor: "bob", at: opened + 9m }]
  expect feed.add(first, visit => visit.visitor, visit => visit.at, describe) == []

  second = [Visit { visitor: "cy", at: opened + 8m }, Visit { visitor: "di", at: opened + 12m }]
  expect feed.add(second, visit => visit.visitor, visit => visit.at, describe)
    == ["2 here, new: cy bob"]

  too_late = [Visit { visitor: "ed", at: opened + 9m }]
  expect feed.add(
    too_late,
    visit => visit.visitor,
    visit => visit.at,
    describe,
  ) fails :item_too_early(0)
}

data Unpriced { order: Text }
type Bill = cents(Int) | failed(Unpriced)

fn price_of(order: Str) -> Int fails Unpriced {
  if order == "c" { fail Unpriced { order } }
  250
}

// This report can't fail, since it returns its failure.
fn bill(window: variety.Window<Text>) -> Bill {
  cents = price_of(window.leaders()[0]) catch failure { return :failed(failure) }
  :cents(cents)
}

test "a failure that's returned as an answer loses no others" {
  var feed = variety.ItemFeed<Text>.new(size: 1, step: 1)
  expect feed.add(["a", "b", "c", "d"], order => order, bill)
    == [:cents(250), :cents(250), :failed(Unpriced { order: "c" }), :cents(250)]

  // The feed goes on.
  expect feed.add(["e"], order => order, bill) == [:cents(250)]
}
