// Where the arrow keys lead, among spots on a plane. Each goes to the nearest spot that way, except
// for the few that have to go elsewhere so that every spot can be reached from every other.

pub table Direction | dx: Int | dy: Int {
  left              | -1      | 0
  right             | 1       | 0
  up                | 0       | 1
  down              | 0       | -1
}

pub data Spot { x: Int, y: Int }

// Spots are named by their positions in a list.
data Link { from: Size, direction: Direction, to: Size }

// For each spot, where each arrow leads. One that goes nowhere leads to that same spot.
type Routes = List<[Size; 4]>

pub fn destination(spots: [Spot], from: Size, direction: Direction) -> Size {
  // An arrow never moves the opposite way.
  claim never_goes_back(spots, from, direction, result)

  routes_among(spots)[from][Int(direction)]
}

spec fn never_goes_back(spots: [Spot], from: Int, direction: Direction, to: Int) -> Bool {
  0 <= from < spots.size and 0 <= to < spots.size and match direction {
    :left => spots[to].x <= spots[from].x
    :right => spots[to].x >= spots[from].x
    :up => spots[to].y >= spots[from].y
    :down => spots[to].y <= spots[from].y
  }
}

spec fn none_goes_back(spots: [Spot], routes: Routes) -> Bool {
  routes.size == spots.size and every from, ends in routes {
    every direction: Direction {
      never_goes_back(spots, from, direction, ends[Int(direction)])
    }
  }
}

fn routes_among(spots: [Spot]) -> Routes {
  claim none_goes_back(spots, result)

  var routes: Routes = List.filled_by(spots.size, from => [Size(from); 4])
  for from in 0..spots.size {
    for direction in Direction.all {
      routes[from][Int(direction)] = nearest(spots, from, direction)
    }
  }

  while shortest_detour(spots, routes) is some(link) {
    routes[link.from][Int(link.direction)] = link.to
  }

  routes
}

fn Link.ahead(self, spots: [Spot]) -> Int {
  (spots[@to].x - spots[@from].x) * @direction.dx + (spots[@to].y - spots[@from].y) * @direction.dy
}

// A spot that's in line counts as nearer than one that's off to the side.
fn Link.length(self, spots: [Spot]) -> Int {
  ahead = @ahead(spots)
  aside = (spots[@to].x - spots[@from].x) * @direction.dy
    + (spots[@to].y - spots[@from].y) * @direction.dx
  ahead * ahead + 3 * aside * aside
}

// Columns are rounded in the picture, so a left or a right that makes no headway may look backward.
fn Link.is_last_resort(self, spots: [Spot]) -> Bool { @direction.dx != 0 and @ahead(spots) == 0 }

fn nearest(spots: [Spot], from: Size, direction: Direction) -> Size {
  require from < spots.size
  claim never_goes_back(spots, from, direction, result)

  links = List.filled_by(spots.size, to => Link { from, direction, to })
  links.filter(link => link.ahead(spots) > 0).min_by(link => link.length(spots))?.to else from
}

// Returns the shortest link that brings a spot into reach and puts none out of it.
//
// There's always one while any spot is out of reach. Take n spots that all lead to each other, and
// to no others. Of their arrows, 2(n - 1) are enough for that: a tree out from one of them, and a
// tree back. But at least 2n could go to any given spot outside, so some of those are spare.
fn shortest_detour(spots: [Spot], routes: Routes) -> Link? {
  claim if result is some(link) { never_goes_back(spots, link.from, link.direction, link.to) }

  var links = List<Link>()
  for from in 0..spots.size {
    for to, is_reached in reached_from(routes, from) {
      if is_reached { continue }
      for direction in Direction.all { links.push(Link { from, direction, to }) }
    }
  }

  links
    .filter(link => link.ahead(spots) >= 0)
    .sorted_by(link => (link.is_last_resort(spots), link.length(spots)))
    .first_where(link => cuts_nothing_off(copy routes, link))
}

// Whether the spot that this link's arrow goes to now could still be reached, by a longer way.
fn cuts_nothing_off(take routes: Routes, link: Link) -> Bool {
  displaced = replace(edit routes[link.from][Int(link.direction)], link.to)
  reached_from(routes, link.from)[displaced]
}

fn reached_from(routes: Routes, start: Size) -> List<Bool> {
  var is_reached = List.filled(routes.size, false), pending: List<Size> = [start]
  while pending.pop() is some(spot) {
    if is_reached[spot] { continue }
    is_reached[spot] = true
    pending.extend(routes[spot])
  }

  is_reached
}
