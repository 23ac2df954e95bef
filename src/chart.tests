import ./sketch { sketch }

fn bay() -> Chart {
  sketch([
    "......",
    "......",
    "..#L..",
    "......",
    "......",
  ])
}

test "the shore and the frame are not water" {
  expect bay().is_water(Vector(1, 1)) and bay().is_water(Vector(4, 3))
  expect not bay().is_water(each(Vector(2, 2), Vector(3, 3), Vector(4, 2)))
  expect not bay().is_water(each(Vector(0, 2), Vector(6, 2), Vector(3, 0), Vector(3, 5)))
  expect not bay().is_water(Vector(-40, 90))
}

test "a move between two points of water can still hit land" {
  expect bay().is_clear(Vector(1, 1), Vector(5, 1))
  expect bay().is_clear(Vector(3, 4), Vector(5, 2))
  expect not bay().is_clear(Vector(1, 1), Vector(5, 4))
  expect not bay().is_clear(Vector(1, 2), Vector(3, 4))  // This grazes the corner at (2, 3).
}

test "only a marked point pushes" {
  var chart = bay()
  chart.currents[Vector(1, 1)] = Vector(0, 1)
  expect chart.push(Vector(1, 1)) == Vector(0, 1) and chart.push(Vector(2, 1)) == zero
}
