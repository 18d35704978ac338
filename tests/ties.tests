import threaded
import variety { Counted }

fn leaders(letters: Str, size: Int) -> List<Text> {
  variety.by_items(letters.char_list(), letter => "{letter}", size, step: 1, window => {
    window.leaders().join("")
  })
}

test "every tied leader is reported" {
  expect leaders("zazab", size: 4) == ["za", "a"]
  expect leaders("cba", size: 3) == ["cba"]
}

test "a tie's order depends on the window alone, and not on what came before it" {
  expect leaders("abab", size: 2) == ["ab", "ba", "ab"]
  expect leaders(each("", "a", "bbb", "cab") + "baab", size: 4).last() == "ba"
}

test "a tie that has to be cut keeps the keys that come first in the window" {
  top_two = variety.by_items([7, 3, 5, 5, 1, 7], n => n, size: 4, step: 2, window => {
    window.most_common(2)
  })

  expect top_two[0] == [Counted { key: 5, count: 2 }, Counted { key: 7, count: 1 }]
  expect top_two[1] == [Counted { key: 5, count: 2 }, Counted { key: 1, count: 1 }]
}

test "a limit of 0 or less gives no keys" {
  orders: List<Text> = ["tea", "tea", "jam"]
  limit = each(1, 0, -1, Int.min_value())
  top: List<Counted<Text>> = if limit == 1 { [Counted { key: "tea", count: 2 }] } else { [] }
  expect variety.by_items(orders, order => order, 3, 1, window => window.most_common(limit))
    == [top]
  expect threaded.by_items(orders, order => order, 3, 1, window => window.most_common(limit))
    == [top]
}
