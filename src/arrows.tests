// Whether the routes lead from each spot to all of the others. It shares no code with the search.
fn is_connected(routes: Routes) -> Bool {
  count = routes.size
  var leads = List.filled_by(count, a => List.filled_by(count, b => a == b or routes[a].has(b)))
  for via in 0..count {
    for a in 0..count {
      for b in 0..count {
        leads[a][b] = leads[a][b] or (leads[a][via] and leads[via][b])
      }
    }
  }

  leads.all(row => not row.has(false))
}

test "any four spots on a small grid all lead to each other, even in the same place" {
  for code in 0..9.pow(4) {
    spots = List.filled_by(4, i => Spot { x: code / 9.pow(i) % 3, y: code / 9.pow(i) / 3 % 3 })
    expect is_connected(routes_among(spots))
  }
}

// The scales make heaps, rows, columns and clusters that are far apart.
test "any spots all lead to each other" (places: List<(u8, u8)>, width: u8, height: u8) {
  spots = places.first_items(40).map(((x, y)) => Spot {
    x: (Int(x) % (width % 9 + 1)).pow(3),
    y: (Int(y) % (height % 9 + 1)).pow(2),
  })

  expect is_connected(routes_among(spots))
}

test "if the nearest spots lead everywhere, every arrow goes to the nearest" (
  places: List<(u8, u8)>,
) {
  spots = places.first_items(40).map(((x, y)) => Spot { x, y })
  plain: Routes = List.filled_by(spots.size, from => [
    nearest(spots, from, :left),
    nearest(spots, from, :right),
    nearest(spots, from, :up),
    nearest(spots, from, :down),
  ])
  if is_connected(plain) { expect routes_among(spots) == plain }
}

test "the shortest detour is taken, by an arrow that can be spared" {
  // No arrow's nearest is the second of these spots.
  spots = [
    (38, 6),
    (54, 6),
    (46, 12),
    (43, 18),
    (49, 18),
    (46, 30),
    (50, 30),
    (52, 42),
    (57, 48),
  ].map(((x, y)) => Spot { x, y })
  for from in 0..spots.size {
    for way in Direction.all {
      is_detour = from == 2 and way is :right
      expect from == 1 or nearest(spots, from, way) != 1
      expect destination(spots, from, way) == if is_detour { 1 } else { nearest(spots, from, way) }
    }
  }
}

test "of two spots in one place, one leads to the other, and nothing jumps there from afar" {
  spots = [(0, 6), (0, 6), (57, 6), (59, 6)].map(((x, y)) => Spot { x, y })
  expect destination(spots, 0, :up) == 1
  expect destination(spots, 3, :left) == 2 and destination(spots, 2, :left) == 0
}
