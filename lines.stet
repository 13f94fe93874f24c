// The rows or the columns of a square table, as lists of the cells that aren't zero.
import ./position { Side }

// In a row, `index` is the cell's column. In a column, it's the cell's row.
pub data Cell<T> { index: Side, value: T }

// Line i has the cells from starts[i] up to starts[i + 1]. Lines are only ever added at the end.
pub type Lines<T: Float + Ordered> { starts: List<Size>, pub readonly cells: List<Cell<T>> }

pub fn Lines.new() -> Lines<T> { Lines { starts: [0], cells: [] } }

pub fn Lines.size(self) -> Int { @starts.size - 1 }

pub fn Lines.line(self, i: Int) -> [Cell<T>] { @cells[@starts[i]..@starts[i + 1]] }

// A cell takes two slots, for its index and its value.
pub fn Lines.slots(self) -> Int { @starts.size + 2 * @cells.size }

pub fn Lines.push(edit self, line: [Cell<T>]) {
  @cells.extend(line)
  @starts.push(@cells.size)
}

// Returns the columns of these rows, times `scale`. It counts each column's cells first, so that
// they can go straight to their places.
pub fn Lines.transposed(self, scale: T) -> Lines<T> {
  var starts = List.filled(@starts.size, Size(0))
  for cell in @cells { starts[cell.index] += 1 }
  for i in 1..starts.size { starts[i] += starts[i - 1] }

  // Each column is filled from its end, which leaves `starts` at its start.
  var cells = List.filled(@cells.size, Cell { index: 0, value: T(0) })
  for row in reverse 0..@size() {
    for cell in @line(row) {
      starts[cell.index] -= 1
      cells[starts[cell.index]] = Cell { index: row, value: cell.value * scale }
    }
  }

  Lines { starts, cells }
}
