import ./sketch { sketch }

test "a square's outline has just the corners that a boat would run aground on" {
  tile = each(Tile.all)
  corner = each(rectangle(zero, Vector(1, 1)))
  expect outline(tile, zero).has(corner) == (tile.time_aground(zero, corner, corner) is not none)
}

test "the shore goes around the land, and not through it" {
  edges = shore_edges(sketch([".....", ".#L..", "....."]))
  expect edges.size == 16 + 5  // The mainland's, and the island's.
  expect edges.has((Vector(3, 1), Vector(2, 2)))
  expect not edges.has((Vector(2, 1), Vector(2, 2)))
}

test "a current's arrow points the way that it pushes" {
  expect current_arrow(Vector(2, 3), Vector(0, 1)).text().contains("translate(40,-60) rotate(-90)")
  expect current_arrow(zero, Vector(-1, -1)).text().contains("rotate(135)")
}

test "a turn at rest in open water gets a small ring, and the last one goes around the dock" {
  drawn = course([zero, Vector(1, 0), Vector(1, 0), Vector(2, 0), Vector(2, 0)], :solid)
  expect drawn[1].text().contains(`transform="translate(20,0)" r="4"`)
  expect drawn[3].text().contains(`transform="translate(40,0)" r="12"`)
}
