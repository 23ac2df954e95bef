// Reads a class's file, in which each heading picks the maze for the logs below it.
import ./grid { Vector }
import ./maze_name { MazeName }

pub data StudentLog { name: Text, speeds: List<Vector> }

pub data Section { line_number: Int, heading: MazeName, logs: List<StudentLog> = [] }

pub table Problem | message: LogLine {
  not_utf8        | "this isn't UTF-8 text"
  malformed       | "expected a heading, like `small sea, seed 9`, or a log, like `Ann: (0, -1)`"
  like_a_heading  | "a heading is written like `small sea, seed 9`, with no colon, and a name can't look like one"
  no_heading      | "this log has no heading above it"
  no_calm_maze    | maze_name.no_calm_maze
}

pub data BadLine { number: Int, problem: Problem }

pub data BadFile { lines: List<BadLine> }

const blanks = ascii_set(" \t")
const byte_order_mark = "\u{feff}"
const max_digits = 9

// Fails with all of the bad lines, if there are any.
pub fn parse(file: [u8]) -> List<Section> {
  var sections = List<Section>(), bad_lines = List<BadLine>(), number = 0
  for line in (file.strip_prefix(byte_order_mark) else file).split('\n') {
    number += 1
    add_line(edit sections, number, line.strip_suffix("\r") else line) catch problem {
      bad_lines.push(BadLine { number, problem })
    }
  }

  if not bad_lines.is_empty() { fail BadFile { lines: bad_lines } }
  sections
}

fn add_line(edit sections: List<Section>, line_number: Int, bytes: [u8]) {
  line = bytes.trim_chars(blanks).utf8() else fail Problem.not_utf8
  if line.is_empty() { return }
  if maze_name.parse(line) is some(heading) {
    sections.push(Section { line_number, heading })
  } else {
    log = parse_log(line)
    edit section = sections.last() else fail Problem.no_heading
    section.logs.push(log)
  }
}

fn parse_log(line: Str) -> StudentLog {
  (label, some(entries)) = line.cut(':') else fail Problem.malformed
  name = label.trim_chars(blanks)
  if name.is_empty() { fail Problem.malformed }
  if looks_like_a_heading(name) { fail Problem.like_a_heading }
  speeds = parse_speeds(entries) else fail Problem.malformed
  StudentLog { name, speeds }
}

// If a mistyped heading were taken for a student, the logs below it would get the wrong maze.
fn looks_like_a_heading(name: Str) -> Bool {
  lower = name.lower_ascii()
  (_, some(after)) = lower.cut_text("seed") else return false
  after.bytes.any(byte => byte.is_digit())
}

fn parse_speeds(entries: Str) -> List<Vector>? {
  var speeds = List<Vector>(), rest = entries
  while not rest.is_empty() {
    (entry, some(after)) = rest.cut(')') else return none
    (x, some(y)) = (try entry.trim_chars(blanks).strip_prefix("(")).cut(',') else return none
    speeds.push(Vector(try parse_number(x), try parse_number(y)))
    rest = after
  }

  speeds
}

fn parse_number(padded: Str) -> Int? {
  text = padded.trim_chars(blanks)
  after_minus = text.strip_prefix("-") else text.strip_prefix("−")
  digits = after_minus else text
  if digits.size > max_digits { return none }
  size = try digits.parse_digits(10)
  if after_minus is none { size } else { -size }
}
