// Compares the set with a plain version, which is written from the spec's words and calls nothing
// of the package's.
import pareto { Comparison, ParetoSet, prefer_lower }

// With so few values, items often tie, repeat and beat each other.
type Score = Int where 0 <= it <= 3
type Label = Int where 0 <= it <= 1
type CriterionCount = Int where 0 <= it <= 3

data Point { label: Label, scores: [Score; 3] }

// The second score is reversed, so that a winner may come before or after a loser in key order.
fn key_of(point: Point) -> Int {
  point.label * 64 + point.scores[2] * 16 + (3 - point.scores[1]) * 4 + point.scores[0]
}

fn by_score(a: Point, b: Point, which: Int) -> Comparison {
  prefer_lower(a.scores[which], b.scores[which])
}

fn empty_set(count: CriterionCount) -> ParetoSet<Point, Int> {
  ParetoSet.new(key_of, List.filled_by(count, which => by_score(_, _, which)))
}

fn beats(a: Point, b: Point, count: CriterionCount) -> Bool {
  (every i in 0..count { a.scores[i] <= b.scores[i] })
    and any i in 0..count { a.scores[i] < b.scores[i] }
}

// What comparing every pair leaves, in order of key.
fn unbeaten(points: [Point], count: CriterionCount) -> List<Point> {
  var left = List<Point>()
  for point in points {
    if not points.any(other => beats(other, point, count)) { left.push_unique(point) }
  }

  left.sorted_by(key_of)
}

fn check_insertions(points: [Point], count: CriterionCount) {
  var set = empty_set(count)
  for at, point in points {
    before = unbeaten(points[..at], count)
    after = unbeaten(points[..at + 1], count)
    match set.insert(point) {
      :added(displaced) => {
        expect after.has(point) and not before.has(point)
        expect displaced == before.filter(member => not after.has(member))
      }
      :beaten_by(key) => {
        expect set.get(key) is some(member) and beats(member, point, count)
      }
      :repeated => { expect before.has(point) }
    }

    expect set.items == after
  }
}

test "each insertion agrees with comparing every pair" (points: List<Point>) {
  check_insertions(points, each(0..=3))
}

// A three by three grid, and a twin for the point in its middle.
fn grid_point(cell: Int) -> Point {
  if cell == 9 { return Point { label: 1, scores: [1, 1, 0] } }
  Point { label: 0, scores: [cell / 3, cell % 3, 0] }
}

test "so does every sequence of four points from a small grid" {
  for code in 0..10_000 {
    check_insertions([1, 10, 100, 1000].map(place => grid_point(code / place % 10)), 2)
  }
}

fn set_of(points: [Point], count: CriterionCount) -> ParetoSet<Point, Int> {
  var set = empty_set(count)
  for point in points { _ = set.insert(point) }
  set
}

fn merged(take a: ParetoSet<Point, Int>, take b: ParetoSet<Point, Int>) -> ParetoSet<Point, Int> {
  a.merge(b)
  a
}

test "a merge agrees with comparing every pair" (a: List<Point>, b: List<Point>, c: List<Point>) {
  count = each(0..=3)

  // Both searches see b, so that the sets overlap.
  expect merged(set_of(a + b, count), set_of(b + c, count)).items == unbeaten(a + b + c, count)
}

test "merges can go in any order" (xs: List<Point>, ys: List<Point>, zs: List<Point>) {
  count = each(0..=3)
  (a, b, c) = (set_of(xs, count), set_of(ys, count), set_of(zs, count))
  expect merged(merged(a, b), c) == merged(a, merged(b, c))
  expect merged(a, b) == merged(b, a)
  expect merged(a, a) == a
  expect merged(a, empty_set(count)) == a
}
