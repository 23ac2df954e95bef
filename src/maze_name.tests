test "a name is worded one way for a sheet, and another for a file" {
  ordinary = MazeName { scale: :large, seed: -7 }
  expect ordinary.text() == "large sea, seed -7" and ordinary.file_stem() == "large--7"
  calm = MazeName { scale: :small, seed: 58, is_calm: true }
  expect calm.text() == "small calm sea, seed 58" and calm.file_stem() == "small-calm-58"
}
