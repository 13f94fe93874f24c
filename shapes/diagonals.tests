fn at(row: Int, column: Int) -> Position { Position { row, column } }

test "only the diagonals in use are listed, in order, and each just once" {
  diagonals = Diagonals.covering(5, [at(0, 4), at(3, 3), at(2, 0), at(1, 1)])
  expect diagonals.list.map(diagonal => Int(diagonal.offset)) == [-2, 0, 4]
  expect (diagonals.value_slots(), diagonals.index_slots()) == (3 + 5 + 1, 6)
}

test "a diagonal is stored whole, from its top left cell" {
  diagonals = Diagonals.covering(4, [at(3, 1), at(1, 2)])
  expect [diagonals.slot(2, 0), diagonals.slot(3, 1)] == [0, 1]
  expect [diagonals.slot(0, 1), diagonals.slot(1, 2), diagonals.slot(2, 3)] == [2, 3, 4]
}

test "a cell between the diagonals or past their ends has no slot" {
  diagonals = Diagonals.covering(4, [at(3, 1), at(1, 2)])
  (row, column) = each((1, 1), (3, 0), (0, 3), (3, 4), (-1, 0), (4, 2))
  expect diagonals.slot(row, column) is none
}

test "no positions need no diagonals" {
  diagonals = Diagonals.covering(each(0, 3), [])
  expect diagonals.value_slots() + diagonals.index_slots() == 0
}
