// A number of any magnitude up to about 650,000, so that a gap can span words of each level.
type Shift = Int where 0 <= it <= 14
type Digits = Int where 0 <= it <= 40
type Numbers = List<(Digits, Shift)> where it.size <= 12

test "a jump ends at the next mark, as a search of a list would" (drawn: Numbers) {
  numbers = drawn.map(((digits, shift)) => (digits << shift) + shift % 2 * digits)
  var marks = Marks.new(0)
  for count, added in numbers {
    marks.make_room_for(added)
    marks.add(added)
    for near in numbers + [1] {
      for from in max(near - 1, 0)..=near + 1 {
        expect marks.first_from(from) == numbers[..=count].filter(number => number >= from).min()
      }
    }
  }
}

test "a jump can cross the edge of each level" {
  edge = each(64, 1 << 12, 1 << 18, 3 << 18) + each(-1, 0, 1)
  var marks = Marks.new(each(edge, 1_000_000))
  expect marks.first_from(0) is none
  marks.add(edge)
  expect marks.first_from(each(0, edge - 1, edge)) == edge and marks.first_from(edge + 1) is none
}
