fn walk_all(edit walk: Walk, direction: Direction) -> List<Int> {
  var points = List<Int>()
  while walk.step(direction) { points.push(walk.position) }
  points
}

test "a peak falls by the excursion on both sides" {
  expect find([0, 6, 0, 5.999, 0], Criteria {}) == [1]
  expect find([0, 20, 15, 18, 0], Criteria {}) == [1]
  expect find([0, 20, 15, 18, 0], Criteria { excursion: 3 }) == [1, 3]
  expect find([20, 0, 0, 20, 19], Criteria {}) == []
  expect find([], Criteria {}) == []
}

test "a peak reaches the threshold" {
  expect find([0, 9, 0, 10, 0], Criteria { threshold: 10 }) == [3]
}

test "a flat or ragged top is one peak" {
  expect find([0, 9, 9, 9, 0], Criteria {}) == [1]
  expect find([0, 9, 8, 9, 0], Criteria {}) == [1]
}

test "peaks of the same height are each visited once" {
  var walk = Walk([0, 9, 0, 20, 0, 9, 0, 12, 0, 9, 0], Criteria {}, 3)
  expect walk_all(edit walk, :next_highest) == [7, 1, 5, 9]
}

test "a walk that turns back passes over what it has seen" {
  var walk = Walk([0, 9, 0, 9, 0, 20, 0, 9, 0, 12, 0], Criteria {}, 5)
  expect walk_all(edit walk, :right) == [7, 9]
  expect walk_all(edit walk, :left) == [3, 1]
}

type Height = Int where 0 <= it <= 4  // With so few, there are many ties.

test "any mix of steps visits each peak once" (heights: List<Height>, steps: List<Direction>) {
  levels = heights.map(height => Decibels.units(height * 3000))
  var walk = Walk(levels, Criteria {}, 0), seen = List<Int>()
  for direction in steps {
    if walk.step(direction) { seen.push(walk.position) }
  }

  rest = walk_all(edit walk, :next_highest)
  expect rest.map(point => -heights[point]).is_sorted()
  expect (seen + rest).sorted() == find(levels, Criteria {})
}
