// A number of any magnitude up to a few million, so that the marks have up to four levels.
type Shift = Int where 0 <= it <= 16
type Digits = Int where 0 <= it <= 130
type Numbers = List<(Digits, Shift)> where it.size <= 12

test "a jump ends at the next mark, as a search of a list would" (drawn: Numbers) {
  numbers = drawn.map(((digits, shift)) => (digits << shift) + shift % 2 * digits)
  var marks = Marks.empty()
  for count, added in numbers {
    marks.add(added)
    for near in numbers + [1] {
      for from in max(near - 1, 0)..=near + 1 {
        expect marks.has(from) == numbers[..=count].has(from)
        expect marks.first_from(from) == numbers[..=count].filter(number => number >= from).min()
      }
    }
  }
}

test "a jump can cross the edge of each level" {
  edge = each(64, 64 * 64, 64 * 64 * 64) + each(-1, 0, 1)
  var marks = Marks.empty()
  expect marks.first_from(0) is none
  marks.add(edge)
  expect marks.first_from(each(0, edge - 1, edge)) == edge and marks.first_from(edge + 1) is none
}
