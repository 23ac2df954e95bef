// A chart says where the land and the currents are.
import ./grid { Vector, zero }
import ./tile { Fraction, Tile, is_aground, is_during_move }

// Its points run from (0, 0) to (width, height).
pub data Chart {
  width: Size,
  height: Size,
  rows: List<List<Tile>>,                 // From south to north.
  currents: Map<Vector, Vector> = Map(),  // The push at each marked point.
} where rows.size == height and every row in rows { row.size == width }

// Returns the square with this southwest corner. Everything off the chart is land.
pub fn Chart.tile(self, corner: Vector) -> Tile {
  claim if 0 <= corner.x < @width and 0 <= corner.y < @height {
    result == @rows[corner.y][corner.x]
  } else {
    result is :land
  }

  row = @rows.get(corner.y) else return :land
  row.get(corner.x) else :land
}

pub fn Chart.push(self, point: Vector) -> Vector {
  claim if @currents.has(point) {
    result == @currents[point]
  } else {
    result.x == 0 and result.y == 0
  }

  @currents.get(point) else zero
}

pub fn Chart.without_currents(self) -> Chart { Chart { ..self, currents: Map() } }

// The rule for land: at no time in the move is the boat aground in any square.
pub spec fn stays_afloat(chart: Chart, from: Vector, to: Vector) -> Bool {
  every corner: Vector { misses(chart.tile(corner), corner, from, to) }
}

pub spec fn misses(tile: Tile, corner: Vector, from: Vector, to: Vector) -> Bool {
  every time: Fraction {
    not (is_during_move(time) and is_aground(tile, corner, from, to, time))
  }
}

pub fn Chart.is_clear(self, from: Vector, to: Vector) -> Bool {
  claim result == stays_afloat(self, from, to)

  // A square reaches one step east and north of its corner, so the search begins one step early.
  west = min(from.x, to.x) - 1
  south = min(from.y, to.y) - 1
  for y in south..max(from.y, to.y) + 1 {
    invariant every done: Vector { done.y >= y or misses(@tile(done), done, from, to) }

    for x in west..max(from.x, to.x) + 1 {
      invariant every done: Vector {
        done.y != y or done.x >= x or misses(@tile(done), done, from, to)
      }

      corner = Vector(x, y)
      if @tile(corner).time_aground(corner, from, to) is not none { return false }
    }
  }

  true
}

proof fn far_squares_are_missed(tile: Tile, corner: Vector, from: Vector, to: Vector) {
  about misses(tile, corner, from, to)
  claim misses(tile, corner, from, to)
    or (min(from.x, to.x) - 1 <= corner.x <= max(from.x, to.x)
      and min(from.y, to.y) - 1 <= corner.y <= max(from.y, to.y))
}

// Whether a point is on the chart, and not on its edge.
pub spec fn is_on_chart(chart: Chart, point: Vector) -> Bool {
  0 < point.x < chart.width and 0 < point.y < chart.height
}

pub proof fn moves_end_on_the_chart(chart: Chart, from: Vector, to: Vector) {
  require stays_afloat(chart, from, to)
  claim is_on_chart(chart, to)

  corner = Vector { x: if to.x == 0 { -1 } else { to.x }, y: if to.y == 0 { -1 } else { to.y } }
  arrival = Fraction { numerator: 1, denominator: 1 }
  prove misses(chart.tile(corner), corner, from, to)
  prove is_during_move(arrival) and not is_aground(chart.tile(corner), corner, from, to, arrival)
}

pub proof fn moves_can_be_reversed(chart: Chart, from: Vector, to: Vector) {
  require stays_afloat(chart, from, to)
  claim stays_afloat(chart, to, from)

  prove every corner: Vector { misses(chart.tile(corner), corner, to, from) } by {
    misses_both_ways(chart.tile(corner), corner, from, to)
  }
}

proof fn misses_both_ways(tile: Tile, corner: Vector, from: Vector, to: Vector) {
  require misses(tile, corner, from, to)
  claim misses(tile, corner, to, from)

  prove every time: Fraction {
    if is_during_move(time) { not is_aground(tile, corner, to, from, time) }
  } by {
    rest = Fraction { ..time, numerator: time.denominator - time.numerator }
    prove is_during_move(rest) and not is_aground(tile, corner, from, to, rest)
  }
}

pub proof fn moves_begin_on_water(chart: Chart, from: Vector, to: Vector) {
  require stays_afloat(chart, from, to)
  claim stays_afloat(chart, from, from)

  prove every corner: Vector { misses(chart.tile(corner), corner, from, from) } by {
    departure = Fraction { numerator: 0, denominator: 1 }
    prove is_during_move(departure)
      and not is_aground(chart.tile(corner), corner, from, to, departure)
  }
}

pub fn Chart.is_water(self, point: Vector) -> Bool { @is_clear(point, point) }

// Returns every point where a boat can float.
pub fn Chart.water(self) -> List<Vector> {
  grid.rectangle(zero, Vector(@width, @height)).filter(point => @is_water(point))
}
