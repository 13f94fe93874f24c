// The rows or the columns of a square table, as lists of the cells that aren't zero.
import ./position { Side }

// In a row, `index` is the cell's column. In a column, it's the cell's row.
pub data Cell<T> { index: Side, value: T }

// Line i has the cells from starts[i] up to starts[i + 1]. Lines are only ever added at the end.
pub type Lines<T: Float + Ordered> { starts: List<Size>, cells: List<Cell<T>> }

pub fn Lines.new() -> Lines<T> { Lines { starts: [0], cells: [] } }

pub fn Lines.size(self) -> Int { @starts.size - 1 }

pub fn Lines.line(self, i: Int) -> [Cell<T>] { @cells[@starts[i]..@starts[i + 1]] }

pub fn Lines.push(edit self, line: [Cell<T>]) {
  @cells.extend(line)
  @starts.push(@cells.size)
}
