// The buildings next to a tower, and what falling debris does to them.

// `rate` is the damage, in crowns, for each hundredweight that falls one storey.
pub table Building | title: Str   | width: Int | rate: Int {
  bakery           | "bakery"     | 12         | 2
  cottage          | "cottage"    | 9          | 1
  glassworks       | "glassworks" | 12         | 3
  apiary           | "beehives"   | 7          | 1
}

// `left` is the x of its left wall.
pub data Neighbor { building: Building, left: Int }

// `neighbor` is a position in the street's list.
pub data Damage { neighbor: Size, cost: Int }

// How many ells debris scatters to each side, for each storey that it falls.
const scatter = 3

// Returns how far `x` is from its walls, which is 0 if it's over the roof.
pub fn Neighbor.distance(self, x: Int) -> Int {
  max(0, max(@left - x, x - (@left + @building.width - 1)))
}

// Debris that reaches the street hits the nearest neighbor, if it scatters that far.
pub fn damage_from(neighbors: [Neighbor], x: Int, storeys: Int, weight: Int) -> Damage? {
  nearest = try neighbors.find_min_by(neighbor => neighbor.distance(x))
  if neighbors[nearest].distance(x) > storeys * scatter { return none }
  Damage { neighbor: nearest, cost: weight * storeys * neighbors[nearest].building.rate }
}

test "debris scatters further and hits harder from higher up" {
  street = [Neighbor { building: :cottage, left: 0 }, Neighbor { building: :bakery, left: 30 }]
  expect damage_from(street, 24, 1, 8) is none
  expect damage_from(street, 24, 2, 8) == Damage { neighbor: 1, cost: 32 }
  expect damage_from(street, 4, 1, 8) == Damage { neighbor: 0, cost: 8 }
  expect damage_from([], 4, 1, 8) is none
}
