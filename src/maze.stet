// A maze is a sea with a boat and a dock, and the quickest course on each side of its lighthouse.
import ./chart { Chart }
import ./grid { Vector }
import ./lighthouse { Side, side_of }
import ./sailing { is_course }
import ./search { Survey }

pub type Maze {
  pub readonly chart: Chart,
  pub readonly lighthouse: Vector,
  pub readonly start: Vector,
  pub readonly dock: Vector,
  pub readonly long_way: List<Vector>,   // The answer.
  pub readonly short_way: List<Vector>,  // The quickest course on the other side.
  pub readonly long_side: Side,
}
  claim is_course(@chart, @start, @dock, @long_way) and is_course(@chart, @start, @dock, @short_way)
  claim side_of(@lighthouse, @long_way) == @long_side
  claim side_of(@lighthouse, @short_way) != @long_side

  // The long way takes fewer turns.
  claim @short_way.size > @long_way.size

  // No course beats the answer, and none on the other side beats the short way.
  claim every rival: List<Vector> {
    if is_course(@chart, @start, @dock, rival) {
      rival.size >= @long_way.size
        and (side_of(@lighthouse, rival) == @long_side or rival.size >= @short_way.size)
    }
  }

pub fn Maze.new(
  survey: Survey,
  dock: Vector,
  long_side: Side,
  take long_way: List<Vector>,
  take short_way: List<Vector>,
) -> Maze {
  proved require is_quickest(survey, dock, long_side, long_way)
  proved require is_quickest(survey, dock, long_side.other(), short_way)
  proved require short_way.size > long_way.size

  Maze {
    chart: survey.chart,
    lighthouse: survey.lighthouse,
    start: survey.start,
    dock,
    long_way,
    short_way,
    long_side,
  }
}

// Whether a track is a course on this side of the lighthouse, and no other there is quicker.
pub spec fn is_quickest(survey: Survey, dock: Vector, side: Side, track: [Vector]) -> Bool {
  is_course(survey.chart, survey.start, dock, track)
    and side_of(survey.lighthouse, track) == side
    and every rival: List<Vector> {
      if is_course(survey.chart, survey.start, dock, rival)
          and side_of(survey.lighthouse, rival) == side {
        rival.size >= track.size
      }
    }
}

pub fn Maze.short_side(self) -> Side {
  claim result == side_of(@lighthouse, @short_way)

  @long_side.other()
}

// The number that's printed on the puzzle.
pub fn Maze.turns(self) -> Int {
  claim is_course(@chart, @start, @dock, @long_way) and @long_way.size == result + 1
  claim every rival: List<Vector> {
    if is_course(@chart, @start, @dock, rival) { rival.size - 1 >= result }
  }

  @long_way.size - 1
}

pub fn Maze.short_way_turns(self) -> Int {
  claim is_course(@chart, @start, @dock, @short_way) and @short_way.size == result + 1
  claim every rival: List<Vector> {
    if is_course(@chart, @start, @dock, rival) and side_of(@lighthouse, rival) == @short_side() {
      rival.size - 1 >= result > @turns()
    }
  }

  @short_way.size - 1
}

// Whether two mazes have the same land, lighthouse, boat and dock.
pub spec fn is_same_sea(a: Maze, b: Maze) -> Bool {
  a.chart.width == b.chart.width
    and a.chart.height == b.chart.height
    and a.chart.rows == b.chart.rows
    and a.lighthouse == b.lighthouse
    and a.start == b.start
    and a.dock == b.dock
}

pub fn Maze.is_calm(self) -> Bool {
  claim result == (@chart.currents.size == 0)

  @chart.currents.is_empty()
}
