import ./grid
import ./sketch { canal, sketch }

fn canal_course(chart: Chart, dock_x: Int) -> List<Int>? {
  course = try Survey(chart, grid.zero, Vector(1, 1)).quickest(Vector(dock_x, 1), :even)
  course.map(point => point.x)
}

test "a boat speeds up, slows down and spends a turn at rest" {
  expect canal_course(canal(), 2) == [1, 2, 2]
  expect canal_course(canal(), 10) == [1, 2, 4, 7, 9, 10, 10]
}

test "a current can save a turn" {
  var chart = canal()
  expect canal_course(chart, 11)?.size == 8
  chart.currents[Vector(2, 1)] = Vector(1, 0)
  expect canal_course(chart, 11) == [1, 2, 5, 8, 10, 11, 11]
}

test "there is no course through a wall, or onto land" {
  expect canal_course(sketch([".....#......"; 2]), 10) is none
  expect canal_course(canal(), 12) is none
}

test "each side of the lighthouse has its own quickest course" {
  chart = sketch([
    ".......",
    ".......",
    "...#...",
    "...#...",
    "...#...",
    ".......",
    ".......",
  ])
  survey = Survey(chart, Vector(3, 3), Vector(1, 1))
  south = survey.quickest(Vector(5, 1), :even) else panic("the south is open")
  north = survey.quickest(Vector(5, 1), :odd) else panic("the north is open")
  expect south.map(point => point.x) == [1, 2, 4, 5, 5]
  expect north.any(point => point.y == 6) and north.size > south.size

  // A move's fewest turns are those of the quicker side, whichever that is.
  expect survey.fewest_turns(Vector(5, 1), Vector(5, 1)) == south.size - 1
  from_north = Survey(chart, Vector(3, 3), Vector(1, 6))
  across = from_north.quickest(Vector(5, 6), :odd) else panic("the north is open")
  expect from_north.fewest_turns(Vector(5, 6), Vector(5, 6)) == across.size - 1
}
