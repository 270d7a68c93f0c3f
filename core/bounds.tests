import ./fixed { area, one }

type Spot = (i8, i8)

const no_limit = Area(i128.max_value())

fn around_spot(spot: Spot) -> Rectangle {
  position = Vector { x: one * spot.0, y: one * spot.1 }
  Rectangle.around(position, position)
}

test "a gap is never overstated, and is only short by rounding" (a: Spot, b: Spot) {
  (across, up) = (one * (Int(a.0) - b.0), one * (Int(a.1) - b.1))
  exact = area(across, across) + area(up, up)
  expect exact - area(one, one) / 1_000_000 < around_spot(a).squared_gap(around_spot(b)) <= exact
}

test "a search finds the nearest leaf" (spots: List<Spot>, spot: Spot) {
  if spots.is_empty() { return }
  target = around_spot(spot)
  gaps = spots.map(leaf => around_spot(leaf).squared_gap(target))

  tree = Tree.new(spots.map(around_spot))
  var least = no_limit, walk = tree.walk(target, 0, spots.size)
  while walk.next_within(least) is some(index) { least = min(least, gaps[index]) }

  expect least == gaps.min()
}

test "with no limit, a search visits just the leaves in its range, once each" {
  for size in 1..=13 {
    tree = Tree.new(List.filled_by(size, n => around_spot((i8(n), 0))))
    for first in 0..size {
      for end in first + 1..=size {
        var visited = List<Int>(), walk = tree.walk(around_spot((5, 5)), first, end)
        while walk.next_within(no_limit) is some(index) { visited.push(index) }

        expect visited.sorted() == List.filled_by(end - first, n => first + n)
      }
    }
  }
}
