import ./grid { zero }

fn touches(tile: Tile, from: Vector, to: Vector) -> Bool {
  tile.time_aground(zero, from, to) is not none
}

test "a move that jumps right over land touches it" {
  expect touches(:land, Vector(-2, 0), Vector(3, 1))
  expect not touches(:water, Vector(-2, 0), Vector(3, 1))
}

test "grazing a corner or sliding along a shore is touching" {
  expect touches(:land, Vector(0, 2), Vector(2, 0))
  expect touches(:land, Vector(-1, 1), Vector(2, 1))
  expect touches(:southwest, Vector(-1, 2), Vector(2, -1))
}

test "a near miss is not" { expect not touches(:land, Vector(0, 2), Vector(9, -6)) }

test "a half square leaves one corner in the water" {
  corners = [Vector(0, 0), Vector(1, 0), Vector(0, 1), Vector(1, 1)]
  tiles: [Tile; 4] = [:northeast, :northwest, :southeast, :southwest]
  for i, tile in tiles {
    for j, corner in corners { expect touches(tile, corner, corner) == (i != j) }
  }
}
