// Marks a class's logs, and words the report.
import ./advice { Note }
import ./class_file { Heading, Section }
import ./grid { Vector, zero }
import ./maze { Maze }
import ./pilot { Pilot }
import ./voyage { Voyage }

// Marks the logs for one maze.
type Marker { maze: Maze, pilot: Pilot }

data Mark { voyage: Voyage, is_long_way: Bool, notes: List<Note> }

fn Marker.new(maze: Maze) -> Marker {
  Marker { maze, pilot: Pilot(maze.chart, maze.lighthouse, maze.dock) }
}

fn Marker.mark(self, speeds: [Vector]) -> Mark {
  sailed = voyage.sail(@maze.chart, @maze.start, @maze.dock, speeds)
  Mark {
    voyage: sailed,
    is_long_way: @maze.is_on_long_side(sailed.track),
    notes: advice.notes(@pilot, sailed.track),
  }
}

pub fn report(sections: [Section]) -> Text {
  // A marker is slow to make and large to keep, so each maze's sections are done together.
  var places = Map<Heading, List<Int>>()
  for at, section in sections { places.get_or_insert(section.heading, []).push(at) }

  var parts: List<Text> = List.filled(sections.size, "")
  for heading, group in places {
    marker = Marker(maze.make(heading.seed, heading.scale))
    for at in group { parts[at] = section_text(marker, sections[at]) }
  }

  parts.join("")
}

fn section_text(marker: Marker, section: Section) -> Text {
  var text = "{section.heading.text()}: {marker.maze.turns()} turns\n"
  for log in section.logs {
    mark = marker.mark(log.speeds)
    text.add("{log.name}: {verdict(mark)}\n")
    for note in mark.notes { text.add("  {note_text(note)}\n") }
  }

  text
}

fn verdict(mark: Mark) -> Text {
  track = mark.voyage.track
  turns = track.size - 1
  match mark.voyage.ending {
    :docked => "docked in {turns} turns, the {if mark.is_long_way { "long" } else { "short" }} way"
    :oversteered(turn) => {
      current = if turn.push == zero { "" } else { " in current {pair(turn.push)}" }
      "turn {turns + 1} steers by {pair(turn.steer)}{current}"
    }
    :aground(turn) => "turn {turns + 1} touches land between {pair(turn.from)} and {pair(turn.to)}"
    :unfinished => "unfinished at {pair(track[turns])}"
  }
}

fn note_text(note: Note) -> Text {
  finding = match note.finding {
    :cost(turns) => "turn {note.turn} cost {turns}"
    :no_way_to_dock => "turn {note.turn} left no way to dock"
    :to_go(turns) => "{turns} to go from turn {note.turn}"
  }

  "{finding}; best: {note.best.map(speed => pair(speed)).join(" ")}"
}

fn pair(vector: Vector) -> Text { "({vector.x}, {vector.y})" }
