fn at(row: Int, column: Int) -> Position { Position { row, column } }

// Row 0 has the columns 1 to 3, row 1 is empty, row 2 has column 0, and row 3 has 2 and 3.
fn sample() -> Skyline {
  Skyline.covering(4, [at(3, 3), at(0, 3), at(2, 0), at(0, 1), at(3, 2)])
}

test "a row runs from its first entry to its last, with the cells between them" {
  skyline = sample()
  expect [skyline.slot(0, 1), skyline.slot(0, 2), skyline.slot(0, 3)] == [0, 1, 2]
  expect [skyline.slot(2, 0), skyline.slot(3, 2), skyline.slot(3, 3)] == [3, 4, 5]
  expect (skyline.value_slots(), skyline.index_slots()) == (6, 4 + 5 + 2)
}

test "a cell just past either end of a row doesn't get its neighbor's slot" {
  (row, column) = each((0, 0), (0, 4), (1, 0), (2, -1), (2, 1), (3, 1), (4, 0), (-1, 0))
  expect sample().slot(row, column) is none
}

test "a table of no rows has only the fixed part of the index" {
  skyline = Skyline.covering(0, [])
  expect (skyline.value_slots(), skyline.index_slots()) == (0, 3)
}
