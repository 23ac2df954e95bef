// Marks a class's logs, and words the report.
import ./advice { Note, cost_of, is_true, needs_note }
import ./class_file { BadFile, BadLine, Section }
import ./grid { Vector, zero }
import ./lighthouse { winding_of }
import ./maze { Maze }
import ./maze_name { MazeName, NoCalmMaze }
import ./pilot {
  Pilot, is_best_move, nothing_docks_sooner, only_a_docked_boat_is_done, there_is_a_best_move,
  to_go_after,
}
import ./sailing { is_course, is_legal_track, point_before }
import ./voyage { Voyage, follows }
import ./way { Way, way_of }

// Marks the logs for one maze.
type Marker { maze: Maze, pilot: Pilot }
  claim identical(@pilot.chart, @maze.chart) and @pilot.dock == @maze.dock

data Mark { voyage: Voyage, way: Way, notes: List<Note> }

fn Marker.new(maze: Maze) -> Marker {
  claim identical(result.maze, maze)

  Marker { maze, pilot: Pilot(maze.chart, maze.dock) }
}

fn Marker.mark(self, speeds: [Vector]) -> Mark {
  spec track = result.voyage.track
  claim is_legal_track(@maze.chart, track) and track[0] == @maze.start and follows(track, speeds)
  claim (result.voyage.ending is :docked) == any course: List<Vector> {
    is_course(@maze.chart, @maze.start, @maze.dock, course) and follows(course, speeds)
  }

  // A log is only given a way if it winds around the lighthouse as the key's course for it does.
  spec winding = winding_of(@maze.lighthouse, track)
  claim (result.way is :long) == (winding == winding_of(@maze.lighthouse, @maze.long_way))
  claim (result.way is :short) == (winding == winding_of(@maze.lighthouse, @maze.short_way))

  // No mark contradicts the key by beating its short way.
  claim if result.way is :short and result.voyage.ending is :docked {
    track.size >= @maze.short_way.size
  }

  claim every note in result.notes { is_true(@pilot, track, note) }
  claim every turn in 1..track.size + 1 {
    if needs_note(@pilot, track, turn) {
      any note in result.notes { note.turn == turn }
    }
  }

  // A docked log's costs add up to its turns beyond the printed minimum.
  claim if result.voyage.ending is :docked {
    result.notes.sum(note => cost_of(note)) == (track.size - 1) - @maze.turns()
  }

  sailed = voyage.sail(@maze.chart, @maze.start, @maze.dock, speeds)
  proof the_start_has_the_printed_turns_to_go(self)
  proof only_a_docked_boat_is_done(@pilot, @maze.dock, @maze.dock)
  Mark {
    voyage: sailed,
    way: way_of(@maze, sailed.track),
    notes: advice.notes(@pilot, sailed.track),
  }
}

proof fn the_start_has_the_printed_turns_to_go(marker: Marker) {
  claim marker.pilot.turns_to_go(marker.maze.start, marker.maze.start) == marker.maze.turns()

  nothing_docks_sooner(marker.pilot, marker.maze.start, marker.maze.long_way, 0)
  if to_go_after(marker.pilot, marker.maze.long_way, 0) is some(to_go) {
    advice_never_beats_the_answer(marker, [marker.maze.start], to_go)
  }
}

// If it did, following it would make a course that's quicker than the answer.
proof fn advice_never_beats_the_answer(marker: Marker, track: [Vector], to_go: Int) {
  require is_legal_track(marker.maze.chart, track), track[0] == marker.maze.start
  require to_go_after(marker.pilot, track, track.size - 1) == to_go
  decreases to_go
  claim track.size + to_go >= marker.maze.long_way.size

  (before, at) = (point_before(track, track.size - 1), track[track.size - 1])
  if to_go > 0 {
    there_is_a_best_move(marker.pilot, before, at, to_go)
    prove every to: Vector {
      if is_best_move(marker.pilot, before, at, to) {
        track.size + to_go >= marker.maze.long_way.size
      }
    } by {
      advice_never_beats_the_answer(marker, track + [to], to_go - 1)
    }
  }
}

// Fails with every heading that names no maze, if there are any.
pub fn report(sections: [Section]) -> Text {
  // A marker is slow to make and large to keep, so each maze's sections are done together.
  var places = Map<MazeName, List<Int>>()
  for at, section in sections { places.get_or_insert(section.heading, []).push(at) }

  var parts: List<Text> = List.filled(sections.size, ""), bad_lines = List<BadLine>()
  for heading, group in places {
    made = heading.make_maze() catch NoCalmMaze(_) {
      bad_lines += group.map(at => BadLine {
        number: sections[at].line_number,
        problem: :no_calm_maze,
      })

      continue
    }

    marker = Marker(made)
    for at in group { parts[at] = section_text(marker, sections[at]) }
  }

  if not bad_lines.is_empty() {
    fail BadFile { lines: bad_lines.sorted_by(line => line.number) }
  }

  parts.join("")
}

fn section_text(marker: Marker, section: Section) -> Text {
  var text = "{section.heading.text()}: {marker.maze.turns()} turns\n"
  for log in section.logs {
    mark = marker.mark(log.speeds)
    text.add("{log.name}: {verdict(mark)}\n")
    for note in mark.notes { text.add("  {note_text(note)}\n") }
  }

  text
}

fn verdict(mark: Mark) -> Text {
  track = mark.voyage.track
  turns = track.size - 1
  match mark.voyage.ending {
    :docked => "docked in {turns} turns, {way_text(mark.way)}"
    :oversteered(turn) => {
      current = if turn.push == zero { "" } else { " in current {pair(turn.push)}" }
      "turn {turns + 1} steers by {pair(turn.steer)}{current}"
    }
    :aground(turn) => "turn {turns + 1} touches land between {pair(turn.from)} and {pair(turn.to)}"
    :unfinished => "unfinished at {pair(track[turns])}"
  }
}

table way_text(way: Way) -> Str {
  :long      => "the long way"
  :short     => "the short way"
  :extra_lap => "with an extra lap"
}

fn note_text(note: Note) -> Text {
  finding = match note.finding {
    :cost(turns) => "turn {note.turn} cost {turns}"
    :no_way_to_dock => "turn {note.turn} left no way to dock"
    :to_go(turns) => "{turns} to go from turn {note.turn}"
  }

  "{finding}; best: {note.best.map(speed => pair(speed)).join(" ")}"
}

// The marks are plain text, so they have a keyboard's minus, unlike key_sheet.stet's `pair`.
fn pair(vector: Vector) -> Text { "({vector.x}, {vector.y})" }
