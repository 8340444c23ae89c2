// Places and directions on the grid. x grows to the east, and y to the south.

pub table Heading | dx: Int | dy: Int {
  north           | 0       | -1
  east            | 1       | 0
  south           | 0       | 1
  west            | -1      | 0
}

pub data Spot { x: Int, y: Int }

pub fn Spot.step(self, heading: Heading) -> Spot { Spot { x: @x + heading.dx, y: @y + heading.dy } }

// The number of steps to `other` if nothing is in the way.
pub fn Spot.distance(self, other: Spot) -> Int { (other.x - @x).abs() + (other.y - @y).abs() }

expect Spot { x: 3, y: 3 }.step(:north) == Spot { x: 3, y: 2 }
expect Spot { x: 3, y: 3 }.distance(Spot { x: 1, y: 7 }) == 6
