// Places and directions on the grid. x grows to the east, and y to the south.

pub table Heading | dx: Int | dy: Int {
  north           | 0       | -1
  east            | 1       | 0
  south           | 0       | 1
  west            | -1      | 0
}

pub data Spot { x: Int, y: Int }

pub fn Spot.step(self, heading: Heading) -> Spot { Spot { x: @x + heading.dx, y: @y + heading.dy } }

// The number of steps to `other` if nothing is in the way.
pub fn Spot.distance(self, other: Spot) -> Int { (other.x - @x).abs() + (other.y - @y).abs() }

// Whether `other` is in the quarter of the compass that's centered on `heading`, or on its edge.
pub fn Spot.faces(self, heading: Heading, other: Spot) -> Bool {
  (dx, dy) = (other.x - @x, other.y - @y)
  ahead = dx * heading.dx + dy * heading.dy
  aside = dx * heading.dy - dy * heading.dx
  ahead > 0 and aside.abs() <= ahead
}

expect Spot { x: 3, y: 3 }.faces(:west, Spot { x: 1, y: each(1..=5) })
expect not Spot { x: 3, y: 3 }.faces(:west, Spot { x: each(2, 3, 6), y: 5 })
expect Spot { x: 3, y: 3 }.step(:north) == Spot { x: 3, y: 2 }
expect Spot { x: 3, y: 3 }.distance(Spot { x: 1, y: 7 }) == 6
