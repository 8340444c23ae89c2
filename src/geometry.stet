// Places and directions on the grid. x grows to the east, and y to the south.

pub table Heading | dx: Int | dy: Int {
  north           | 0       | -1
  east            | 1       | 0
  south           | 0       | 1
  west            | -1      | 0
}

pub data Spot { x: Int, y: Int }

pub fn Spot.step(self, heading: Heading) -> Spot { Spot { x: @x + heading.dx, y: @y + heading.dy } }

// The spec functions in this program say again what the code works out, so that one slip can't
// change both. Don't have one call the code that it checks.
pub spec fn steps_apart(a: Spot, b: Spot) -> Int {
  max(a.x, b.x) - min(a.x, b.x) + max(a.y, b.y) - min(a.y, b.y)
}

pub spec fn is_end_of(spot: Spot, from: Spot, steps: [Heading]) -> Bool {
  spot.x == from.x + steps.sum(heading => heading.dx)
    and spot.y == from.y + steps.sum(heading => heading.dy)
}

// Whether one of these steps begins at `spot`.
pub spec fn is_along(spot: Spot, from: Spot, steps: [Heading]) -> Bool {
  any done in 0..steps.size { is_end_of(spot, from, steps[..done]) }
}

pub spec fn is_within_45_degrees(from: Spot, heading: Heading, to: Spot) -> Bool {
  from != to and match heading {
    :north => (to.x - from.x).abs() <= from.y - to.y
    :east => (to.y - from.y).abs() <= to.x - from.x
    :south => (to.x - from.x).abs() <= to.y - from.y
    :west => (to.y - from.y).abs() <= from.x - to.x
  }
}

// The number of steps to `other` if nothing is in the way.
pub fn Spot.distance(self, other: Spot) -> Int {
  claim result == steps_apart(self, other)

  (other.x - @x).abs() + (other.y - @y).abs()
}

// Whether `other` is in the quarter of the compass that's centered on `heading`, or on its edge.
pub fn Spot.faces(self, heading: Heading, other: Spot) -> Bool {
  claim result == is_within_45_degrees(self, heading, other)

  (dx, dy) = (other.x - @x, other.y - @y)
  ahead = dx * heading.dx + dy * heading.dy
  aside = dx * heading.dy - dy * heading.dx
  ahead > 0 and aside.abs() <= ahead
}

expect Spot { x: 3, y: 3 }.faces(:west, Spot { x: 1, y: each(1..=5) })
expect not Spot { x: 3, y: 3 }.faces(:west, Spot { x: each(2, 3, 6), y: 5 })
expect Spot { x: 3, y: 3 }.step(:north) == Spot { x: 3, y: 2 }
expect Spot { x: 3, y: 3 }.distance(Spot { x: 1, y: 7 }) == 6
