test "LF, CR LF and CR each end one line, even in the same text" {
  expect lines_of("\u{feff}a\r\nb\n\rc\r\r\né").list() == ["a", "b", "", "c", "", "é"]
  expect lines_of("").count() == 0 and lines_of("\n").list() == [""]
}
