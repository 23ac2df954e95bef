// Reads a class's file, in which each heading picks the maze for the logs below it.
import ./calm_water { in_calm_water }
import ./grid { Vector }
import ./hunt { Scale }
import ./maze { Maze, is_same_sea }

// What a sheet prints to say which maze it is.
pub data Heading { scale: Scale, seed: Int, is_calm: Bool = false }

pub fn Heading.text(self) -> Text {
  "{@scale.name}{if @is_calm { " calm" } else { "" }} sea, seed {@seed}"
}

// Makes the maze that this names. Some seeds have none in calm water.
pub fn Heading.make_maze(self) -> Maze? {
  claim @is_calm or result is not none
  claim if result is some(made) { made.is_calm() == @is_calm }
  claim if result is some(made) { is_same_sea(made, hunt.make(@seed, @scale)) }

  ordinary = hunt.make(@seed, @scale)
  if @is_calm { in_calm_water(ordinary) } else { ordinary }
}

pub data StudentLog { name: Text, speeds: List<Vector> }

pub data Section { line_number: Int, heading: Heading, logs: List<StudentLog> = [] }

pub table Problem | message: LogLine {
  not_utf8        | "this isn't UTF-8 text"
  malformed       | "expected a heading, like `small sea, seed 9`, or a log, like `Ann: (0, -1)`"
  like_a_heading  | "a heading is written like `small sea, seed 9`, with no colon, and a name can't look like one"
  no_heading      | "this log has no heading above it"
  no_calm_maze    | "this seed has no calm maze, as its longer way isn't quicker in calm water"
}

pub data BadLine { number: Int, problem: Problem }

pub data BadFile { lines: List<BadLine> }

const blanks = ascii_set(" \t")
const byte_order_mark = "\u{feff}"
const max_digits = 9

// Fails with all of the bad lines, if there are any.
pub fn parse(file: [u8]) -> List<Section> {
  var sections = List<Section>(), bad_lines = List<BadLine>(), number = 0
  for line in (file.strip_prefix(byte_order_mark) else file).split('\n') {
    number += 1
    add_line(edit sections, number, line.strip_suffix("\r") else line) catch problem {
      bad_lines.push(BadLine { number, problem })
    }
  }

  if not bad_lines.is_empty() { fail BadFile { lines: bad_lines } }
  sections
}

fn add_line(edit sections: List<Section>, line_number: Int, bytes: [u8]) {
  line = bytes.trim_chars(blanks).utf8() else fail Problem.not_utf8
  if line.is_empty() { return }
  if parse_heading(line) is some(heading) {
    sections.push(Section { line_number, heading })
  } else {
    log = parse_log(line)
    edit section = sections.last() else fail Problem.no_heading
    section.logs.push(log)
  }
}

fn parse_heading(text: Str) -> Heading? {
  (kind, some(seed)) = text.cut_text(" sea, seed ") else return none
  scale = try Scale.from_name(kind.trim_suffix(" calm"))
  heading = Heading { scale, seed: try seed.to_int(), is_calm: kind.ends_with(" calm") }

  // No sheet spells its seed as +9 or 09.
  if heading.text() == text { heading } else { none }
}

fn parse_log(line: Str) -> StudentLog {
  (label, some(entries)) = line.cut(':') else fail Problem.malformed
  name = label.trim_chars(blanks)
  if name.is_empty() { fail Problem.malformed }
  if looks_like_a_heading(name) { fail Problem.like_a_heading }
  speeds = parse_speeds(entries) else fail Problem.malformed
  StudentLog { name, speeds }
}

// If a mistyped heading were taken for a student, the logs below it would get the wrong maze.
fn looks_like_a_heading(name: Str) -> Bool {
  lower = name.lower_ascii()
  (_, some(after)) = lower.cut_text("seed") else return false
  after.bytes.any(byte => byte.is_digit())
}

fn parse_speeds(entries: Str) -> List<Vector>? {
  var speeds = List<Vector>(), rest = entries
  while not rest.is_empty() {
    (entry, some(after)) = rest.cut(')') else return none
    (x, some(y)) = (try entry.trim_chars(blanks).strip_prefix("(")).cut(',') else return none
    speeds.push(Vector(try parse_number(x), try parse_number(y)))
    rest = after
  }

  speeds
}

fn parse_number(padded: Str) -> Int? {
  text = padded.trim_chars(blanks)
  after_minus = text.strip_prefix("-") else text.strip_prefix("−")
  digits = after_minus else text
  if digits.size > max_digits { return none }
  size = try digits.parse_digits(10)
  if after_minus is none { size } else { -size }
}
