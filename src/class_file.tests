const small_nine = MazeName { scale: :small, seed: 9 }

fn bad_lines(file: [u8]) -> List<(Int, Problem)> {
  _ = parse(file) catch e { return e.lines.map(line => (line.number, line.problem)) }
  []
}

test "each log goes under the heading above it, and names and headings may repeat" {
  ann = StudentLog { name: "Ann", speeds: [Vector(-1, 2), Vector(0, 3)] }
  blank = StudentLog { name: "Ann", speeds: [] }
  file = "small sea, seed 9\nAnn: (-1, 2) (0, 3)\nAnn:\nlarge sea, seed -3\nsmall sea, seed 9\nAnn:"
  expect parse(file) == [
    Section { line_number: 1, heading: small_nine, logs: [ann, blank] },
    Section { line_number: 4, heading: MazeName { scale: :large, seed: -3 } },
    Section { line_number: 5, heading: small_nine, logs: [blank] },
  ]
}

test "a file with nothing in it has no sections" {
  expect parse(each("", "\n", "\u{feff}", " \t\r\n\r\n")) == []
}

test "padding, Windows line ends and a byte order mark are ignored" {
  file =
    "\u{feff} small sea, seed 9\t\r\n\r\n\tZoë  O'Neil (4) :(−1,−0)\t( -999999999 ,\t007 ) \r\n"
  log = StudentLog { name: "Zoë  O'Neil (4)", speeds: [Vector(-1, 0), Vector(-999_999_999, 7)] }
  expect parse(file) == [Section { line_number: 1, heading: small_nine, logs: [log] }]
}

test "any sheet's heading reads back" (heading: MazeName) {
  expect parse(heading.text()) == [Section { line_number: 1, heading }]
}

test "a heading has to be worded as on the sheet" {
  line = each(
    "Small sea, seed 9",
    "huge sea, seed 9",
    "small  sea, seed 9",
    "small sea,seed 9",
    "small sea, seed",
    "small sea, seed  9",
    "small sea, seed +9",
    "small sea, seed 09",
    "small sea, seed −9",
    "small sea, seed 9223372036854775808",
    "calm small sea, seed 9",
    "calm sea, seed 9",
    "small Calm sea, seed 9",
    "small  calm sea, seed 9",
    "smallcalm sea, seed 9",
    "small calm calm sea, seed 9",
    "small calm sea, seed 09",
    "\u{feff}small sea, seed 9",
  )

  expect bad_lines("small sea, seed 9\n{line}") == [(2, :malformed)]
}

test "a name isn't empty, and has no colon" {
  line = each(": (0, 1)", " \t:", "A:B: (0, 1)", "Ann (0, 1)")
  expect bad_lines("small sea, seed 9\n{line}") == [(2, :malformed)]
}

test "a name isn't a heading, whatever follows it" {
  line = each(
    "small sea, seed 10:",
    "small calm sea, seed 10:",
    "small sea, seed 9 : (0, 1)",
    "small sea, seed 9: 12 turns",
  )
  expect bad_lines("small sea, seed 9\n{line}") == [(2, :like_a_heading)]
  expect bad_lines(line) == [(1, :like_a_heading)]
}

type Slip = capital | dropped | doubled | space | mark | word

fn Slip.made_on(self, letter: Str) -> Text {
  match self {
    :capital => letter.upper_ascii()
    :dropped => ""
    :doubled => letter.repeat(2)
    :space => " {letter}"
    :mark => "{letter}#"
    :word => "{letter} (nº) "
  }
}

// Each slip is made on one letter. The word "seed" only gets capitals, and the number is left
// alone.
fn mistyped(heading: MazeName, slips: [(u8, Slip)]) -> Text {
  text = heading.text()
  word_at = text.find_bytes("seed") else panic("a heading has the word seed")
  var letters: List<Text> = List.filled_by(text.size, i => text[i..i + 1])
  for (place, slip) in slips {
    at = Int(place) % (word_at + "seed ".size)
    if slip is :capital or not (word_at <= at < word_at + "seed".size) {
      letters[at] = slip.made_on(text[at..at + 1])
    }
  }

  letters.join("")
}

test "no log is put under the heading before a mistyped one" (
  heading: MazeName,
  slips: List<(u8, Slip)>,
) {
  line = mistyped(heading, slips) + each("", ":", " : (0, 1)", ": 12 turns")
  sections = parse("small sea, seed 9\n{line}\nBen:") catch e {
    expect e.lines.map(bad => bad.number) == [2]
    return
  }

  expect sections[0].logs == []
}

test "a name is refused just when it has the letters seed, and a digit somewhere after them" {
  others = ["", "Tom ", "see", "se ed", "é٣/;"]  // ٣ is an Arabic digit.
  (seeds, digits) = (["seed", "Linseeds", "sEeD"], ["0", "9"])
  pieces = others[..] + seeds + digits
  for a in pieces {
    for b in pieces {
      for c in pieces {
        is_refused = [(a, b), (a, c), (b, c)].any(((x, y)) => seeds.has(x) and digits.has(y))
        for speeds in ["", " (0, 1)"] {
          refused = bad_lines("small sea, seed 9\nA{a}{b}{c}:{speeds}").map(bad => bad.0)
          expect refused == if is_refused { [2] } else { [] }
        }
      }
    }
  }
}

test "a speed is two numbers of one to nine digits, in brackets" {
  speeds = each(
    "(0.5, 1)",
    "(+1, 1)",
    "(- 1, 1)",
    "(--1, 1)",
    "(-−1, 1)",
    "(-, 1)",
    "(1, )",
    "(1 1, 1)",
    "(1)",
    "()",
    "(1, 1, 1)",
    "(0000000001, 1)",
    "(1, -1234567890)",
    "(1, 1",
    "1, 1)",
    "((1, 1))",
    "(1, 1), (1, 1)",
    "(1, 1) x",
    "x (1, 1)",
    "(1,\u{a0}1)",
    "(1, 1)\r(1, 1)",
  )

  expect bad_lines("small sea, seed 9\nAnn: {speeds}") == [(2, :malformed)]
}

test "every bad line is named, and blank lines are counted" {
  file = concat(["Ann:\n\nnonsense\r\nBen:\nsmall sea, seed 9\nZo", [0xeb], ":\nCy:\n \n?"])
  expect bad_lines(file)
    == [(1, :no_heading), (3, :malformed), (4, :no_heading), (6, :not_utf8), (9, :malformed)]
}
