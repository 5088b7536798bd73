import random
import ./area { twice_area }
import ./divide { divide }
import ./sketch { at, double_of, through }

fn traced(places: [(Int, Int)]) -> Outline { Outline.of(through(places)) }

fn square() -> Outline { traced([(0, 0), (2, 0), (2, 2), (0, 2)]) }

test "a join removes a shared wall, and keeps its ends" {
  joined = join(square(), traced([(2, 0), (5, 1), (2, 2)]))
  expect joined.corners == through([(2, 2), (0, 2), (0, 0), (2, 0), (5, 1)])
  expect twice_area(joined.corners) == 14
}

test "outlines that don't share a wall's two corners aren't joined" {
  at_a_corner = traced([(2, 2), (4, 2), (4, 4)])
  unwelded = Outline.of([at(2, 0), at(5, 1), double_of(at(2, 2))])
  inside = traced([(2, 0), (2, 2), (1, 1)])
  for other in [at_a_corner, unwelded, inside, square()] {
    expect join(square(), other) fails :no_shared_wall
  }
}

test "a join may not enclose a courtyard, or cover any ground twice" {
  around_a_yard = traced([(2, 0), (4, 0), (4, 5), (0, 5), (0, 2), (1, 4), (2, 2)])
  overlapping = traced([(2, 0), (4, 0), (4, 4), (1, 4), (1, 1), (2, 2)])
  expect join(square(), each(around_a_yard, overlapping)) fails :not_one_outline
}

test "a joined outline has at most 1,000 corners" {
  most = Outline.of(List.filled_by(1000, i => at(i, i * i)))
  expect join(most, traced([(0, 0), (1, 0), (1, 1)])) fails :too_many_corners
}

fn walls(shape: Outline) -> Set<(Point, Point)> {
  Set.of(List.filled_by(shape.corners.size, i => (shape.corners[i], next_corner(shape.corners, i))))
}

test "a join undoes a division" (seed: u32) {
  var rng = random.new(seed)
  for _ in 0..300 {
    ring = List.filled_by(4 + rng.below(5), _ => at(rng.below(7), rng.below(7)))
    whole = Outline.of(ring) catch _ { continue }
    (first, second) = divide(whole, ring[0], ring[rng.below(ring.size)]) catch _ { continue }
    expect walls(join(first, second)) == walls(whole)
    expect walls(join(second, first)) == walls(whole)
  }
}

// ## A model, in which a building is a set of grid squares

type Squares = Set<(Int, Int)>

// The outline of the squares, unless they're in pieces, pinched or around a hole.
fn outline_around(squares: Squares) -> Outline? {
  var onward = Map<Point, Point>()
  for (x, y) in squares {
    corners = through([(x, y), (x + 1, y), (x + 1, y + 1), (x, y + 1), (x, y)])
    for side, neighbor in [(x, y - 1), (x + 1, y), (x, y + 1), (x - 1, y)] {
      if squares.has(neighbor) { continue }
      if onward.has(corners[side]) { return none }
      onward[corners[side]] = corners[side + 1]
    }
  }

  var ring: List<Point> = [onward.keys()[0]]
  loop {
    corner = onward.get(ring[ring.size - 1]) else panic("each wall leads to another")
    if corner == ring[0] { break }
    ring.push(corner)
  }

  if ring.size == onward.size { Outline.of(ring) } else { none }
}

// The squares of a random walk, which keeps off those in `avoided`.
fn wander(edit rng: random.Rng, avoided: Squares) -> Squares {
  var x = rng.below(4), y = rng.below(4)
  var squares = Set.of([(x, y)])
  for _ in 0..rng.below(30) {
    (dx, dy) = [(1, 0), (0, 1), (-1, 0), (0, -1)][rng.below(4)]
    if avoided.has((x + dx, y + dy)) or not (-1 <= x + dx <= 4 and -1 <= y + dy <= 4) { continue }
    x += dx
    y += dy
    squares.add((x, y))
  }

  squares
}

test "two buildings join exactly when their squares don't overlap and have one outline" (
  seed: u32,
) {
  var rng = random.new(seed)
  for _ in 0..20 {
    first_squares = wander(edit rng, Set())
    second_squares = wander(edit rng, if rng.below(4) == 0 { Set() } else { copy first_squares })
    first = outline_around(first_squares) else continue
    second = outline_around(second_squares) else continue
    both = outline_around(first_squares.union(second_squares))
    if both is some(whole) and not first_squares.has_any(second_squares) {
      expect walls(join(first, second)) == walls(whole)
      expect twice_area(whole.corners) == 2 * (first_squares.size + second_squares.size)
    } else {
      expect join(first, second) fails _
    }
  }
}
