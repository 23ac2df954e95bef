// Grows islands from scattered seeds, a point at a time. Each pair of islands keeps its own
// distance apart, so the water that's left is a web of channels, some wide and some tight.
import random { Rng }
import ./chart { Chart }
import ./grid { Vector, rectangle, zero }
import ./tile { Tile }

// The lighthouse is on an island near the middle, with water all around it.
pub data Archipelago { chart: Chart, lighthouse: Vector }

// Islands are numbered, and these two come first.
const mainland = 0
const lighthouse_island = 1

const seed_spacing = 7
const max_land_percent = 45

// How far apart two islands stay. At 0 they join and make a dead end, and 2 leaves a single lane.
const gaps = [0, 2, 2, 3, 3, 3, 4, 4, 5]
const widest_gap = 5

type Growth {
  width: Size,
  height: Size,
  owners: Map<Vector, Int> = Map(),  // The island that each point of land belongs to.
  gaps: Map<(Int, Int), Int> = Map(),
}

// Whether all four squares that meet at a point are land.
pub spec fn is_inland(chart: Chart, point: Vector) -> Bool {
  every corner: Vector {
    if 0 <= point.x - corner.x <= 1 and 0 <= point.y - corner.y <= 1 { chart.tile(corner) is :land }
  }
}

pub fn grow(width: Size, height: Size, edit rng: Rng) -> Archipelago {
  claim result.chart.width == width and result.chart.height == height
  claim result.chart.currents.is_empty()
  claim is_inland(result.chart, result.lighthouse)

  lighthouse = Vector(width / 2 + rng.between(-2, 2), height / 2 + rng.between(-2, 2))
  var growth = Growth { width, height }
  for point in growth.points() {
    if not growth.is_inside(point) { growth.owners[point] = mainland }
  }

  for point in lighthouse.around(1) { growth.owners[point] = lighthouse_island }
  seeds = growth.scatter_seeds(lighthouse, edit rng)
  growth.choose_gaps(seeds, edit rng)
  growth.spread(seeds, edit rng)
  growth.fill_lakes()
  Archipelago { chart: growth.chart(), lighthouse }
}

fn Growth.points(self) -> List<Vector> { rectangle(zero, Vector(@width, @height)) }

fn Growth.is_inside(self, point: Vector) -> Bool { 0 < point.x < @width and 0 < point.y < @height }

// Returns each island's first point, by its number. The mainland doesn't grow, so it has a corner.
fn Growth.scatter_seeds(self, lighthouse: Vector, edit rng: Rng) -> List<Vector> {
  var seeds: List<Vector> = [zero, lighthouse]
  var points = @points().filter(point => @is_inside(point))
  rng.shuffle(edit points)
  for point in points {
    if seeds[1..].all(seed => seed.minus(point).squared() >= seed_spacing * seed_spacing) {
      seeds.push(point)
    }
  }

  seeds
}

fn Growth.choose_gaps(edit self, seeds: [Vector], edit rng: Rng) {
  for a, seed in seeds {
    @gaps[(a, a)] = 0
    for b in 0..a {
      var gap = gaps[rng.below(gaps.size)]
      if a == lighthouse_island or b == lighthouse_island { gap = max(gap, 2) }

      // A seed by the shore becomes a headland.
      if b == mainland and seed.around(2).any(point => not @is_inside(point)) { gap = 0 }
      @gaps[(a, b)] = gap
      @gaps[(b, a)] = gap
    }
  }
}

fn Growth.has_room(self, point: Vector, island: Int) -> Bool {
  point.around(widest_gap - 1).all(near => {
    owner = @owners.get(near) else return true
    gap = @gaps[(island, owner)]
    near.minus(point).squared() >= gap * gap
  })
}

fn Growth.spread(edit self, seeds: [Vector], edit rng: Rng) {
  claim every point, _ in old @owners { @owners.has(point) }

  var buds = List<(Vector, Int)>()
  for point in seeds[lighthouse_island].around(2) { buds.push((point, lighthouse_island)) }
  for island in lighthouse_island + 1..seeds.size { buds.push((seeds[island], island)) }

  enough = @width * @height * max_land_percent / 100 + 2 * (@width + @height)
  while not buds.is_empty() and @owners.size < enough {
    (point, island) = buds.swap_remove(rng.below(buds.size))
    if @owners.has(point) or not @has_room(point, island) { continue }
    @owners[point] = island
    for next in point.neighbors() { buds.push((next, island)) }
  }
}

// Turns all but the largest body of water into land.
fn Growth.fill_lakes(edit self) {
  claim every point, _ in old @owners { @owners.has(point) }

  chart = @chart()
  var sea = Set<Vector>(), seen = Set<Vector>()
  for point in chart.water() {
    if seen.has(point) { continue }
    body = body_of_water(chart, point)
    seen.add_all(body)
    if body.size > sea.size { sea = body }
  }

  for point in @points() {
    if not sea.has(point) { @owners[point] = mainland }
  }
}

fn body_of_water(chart: Chart, first: Vector) -> Set<Vector> {
  var body = Set.of([first]), unexplored: List<Vector> = [first]
  while unexplored.pop() is some(point) {
    for next in point.around(1) {
      if not body.has(next) and chart.is_clear(point, next) {
        body.add(next)
        unexplored.push(next)
      }
    }
  }

  body
}

fn Growth.is_land(self, x: Int, y: Int) -> Bool { @owners.has(Vector(x, y)) }

fn Growth.chart(self) -> Chart {
  claim every y in 0..@height {
    every x in 0..@width {
      if @is_land(x, y) and @is_land(x + 1, y) and @is_land(x, y + 1) and @is_land(x + 1, y + 1) {
        result.rows[y][x] is :land
      }
    }
  }

  rows = List.filled_by(@height, y => List.filled_by(@width, x => {
    tile_with_corners(
      @is_land(x, y),
      @is_land(x + 1, y),
      @is_land(x, y + 1),
      @is_land(x + 1, y + 1),
    )
  }))

  Chart { width: @width, height: @height, rows }
}

// Land needs three corners of a square, so a thin spit washes away and no shore is hard to see.
table tile_with_corners(
  southwest: Bool,
  southeast: Bool,
  northwest: Bool,
  northeast: Bool,
) -> Tile {
  true  | true  | true  | true  => :land
  true  | true  | true  | false => :southwest
  true  | true  | false | true  => :southeast
  true  | false | true  | true  => :northwest
  false | true  | true  | true  => :northeast
  _     | _     | _     | _     => :water
}
