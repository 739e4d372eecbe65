test "lines are lettered on past Z" {
  expect [0, 1, 25, 26, 27, 52].map(index => line_letter(index))
    == ["A", "B", "Z", "AA", "AB", "BA"]
}
