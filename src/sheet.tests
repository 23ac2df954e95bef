// These tests are about both sheets.
import ./key_sheet
import ./puzzle_sheet
import ./samples { calm_maze }

// Returns what a reader sees of a sheet's text, without its tags.
fn words_on(svg: Str) -> Text { svg.split('<').filter_map(tag => tag.cut('>').1).join(" ") }

test "calm sheets don't mention currents" {
  calm = calm_maze(58)
  words = words_on(puzzle_sheet.svg(calm, "") + key_sheet.svg(calm, "")).lower_ascii()
  expect words.contains("each speed is the one before it, plus the steering.")
  for word in ["current", "push", "blue"] { expect not words.contains(word) }
}
