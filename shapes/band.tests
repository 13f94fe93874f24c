import ../position { Position }

fn at(row: Int, column: Int) -> Position { Position { row, column } }

test "a band runs from the lowest diagonal in use to the highest" {
  band = Band.covering(5, [at(2, 1), at(0, 2)])
  expect (band.lowest, band.width, band.value_slots()) == (-1, 4, 20)
}

test "a band needn't include the main diagonal" {
  band = Band.covering(5, [at(0, 2), at(1, 4)])
  expect (band.lowest, band.width) == (2, 2)
  expect band.slot(1, 1) is none
}

test "a band of no positions has no slots" {
  band = Band.covering(5, [])
  expect band.value_slots() == 0 and band.slot(0, 0) is none
}

test "a band's rows follow one another, and its overhang belongs to no cell" {
  band = Band.covering(3, [at(1, 0), at(1, 2)])
  expect [band.slot(0, 0), band.slot(0, 1), band.slot(1, 0), band.slot(2, 2)] == [1, 2, 3, 7]
  expect band.slot(0, -1) is none and band.slot(2, 3) is none and band.slot(0, 2) is none
}

test "the widest band's price fits in an Int" {
  band = Band.covering(max_size, [at(max_size - 1, 0), at(0, max_size - 1)])
  expect band.value_slots() + band.index_slots() == 9_223_372_034_707_292_162
}
