fn grown(seed: Int) -> Archipelago {
  var rng = random.new(seed)
  grow(30, 26, edit rng)
}

test "the lighthouse stands inland" {
  Archipelago { chart, lighthouse } = grown(each(0..30))
  expect rectangle(lighthouse.minus(Vector(1, 1)), lighthouse)
    .all(corner => chart.tile(corner) is :land)
}

test "there's plenty of both land and sea, and no lakes" {
  chart = grown(each(0..30)).chart
  water = chart.water()
  expect 150 <= water.size <= 550
  expect body_of_water(chart, water[0]).size == water.size
}

test "the seed decides the islands" { expect grown(1) == grown(1) and grown(1) != grown(2) }
