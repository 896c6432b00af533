// The trades that can be hired, and what each is good for.

// A crew does `jobs` pieces or props a day, and its `weight` bears on each piece that it takes
// down. It saves `salvage_percent` of a piece's value. The giant works from the street, so he
// weighs nothing on the tower.
pub table Trade | jobs: Int | weight: Int | fee: Int | wage: Int | salvage_percent: Int {
  carpenter     | 2         | 4           | 4        | 4         | 100
  mason         | 1         | 7           | 5        | 5         | 100
  giant         | 3         | 0           | 25       | 20        | 50
}

// The highest level that the giant can reach.
pub const giant_reach = 4

// The heaviest piece that anyone but the giant can lower.
pub const hoist_limit = 25

// What a crew is paid for each piece that comes down while it's working there.
pub const injury_pay = 40
