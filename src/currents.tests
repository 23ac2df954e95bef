import ./islands
import ./sketch { canal, sketch }

test "each push is one step, over water" {
  var rng = random.new(each(0..20))
  var chart = islands.grow(30, 26, edit rng).chart
  add(edit chart, 4, edit rng)
  expect chart.currents.size >= 5
  for point, push in chart.currents {
    expect 1 <= push.squared() <= 2 and chart.is_clear(point, point.plus(push))
  }
}

test "a current runs along a canal, and not across it" (seed: Int) {
  var rng = random.new(seed), chart = canal()
  add(edit chart, 1, edit rng)
  expect chart.currents.size == 5 and chart.currents.all((_, push) => push.y == 0)
}

test "a pond has no room for a current" {
  var rng = random.new(1), chart = sketch(["...."; 4])
  add(edit chart, 3, edit rng)
  expect chart.currents.is_empty()
}
