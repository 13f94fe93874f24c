// The rows or the columns of a square table, as lists of the cells that aren't zero.
import ./position { Coordinate }

// In a row, `index` is the cell's column. In a column, it's the cell's row.
pub data Cell<T> { index: Coordinate, value: T }

pub const slots_per_cell = 2  // One is for its index, and one for its value.

// List i has the cells from starts[i] up to starts[i + 1]. Lists are only ever added at the end.
pub type CellLists<T: Float + Ordered> { starts: List<Size>, pub readonly cells: List<Cell<T>> }
  claim @starts.size > 0 and @starts[0] == 0 and @starts[@starts.size - 1] == @cells.size
  claim every j in 0..@starts.size {
    every i in 0..j { @starts[i] <= @starts[j] }
  }

pub fn CellLists.new() -> CellLists<T> { CellLists { starts: [0], cells: [] } }

pub fn CellLists.size(self) -> Int { @starts.size - 1 }

pub fn CellLists.at(self, i: Int) -> [Cell<T>] {
  require 0 <= i < @size()

  @cells[@starts[i]..@starts[i + 1]]
}

pub spec fn CellLists.is_within(self, size: Int) -> Bool {
  every cell in @cells { cell.index < size }
}

// The slots that a CellLists takes, if it has this many lists and this many cells in all.
pub fn list_slots(lists: Size, cells: Size) -> Int { lists + 1 + slots_per_cell * cells }

pub fn CellLists.push(edit self, list: [Cell<T>]) {
  claim @size() == (old self).size() + 1 and identical(@at(@size() - 1), list)
  claim every i in 0..(old self).size() { identical(@at(i), (old self).at(i)) }

  @cells.extend(list)
  @starts.push(@cells.size)
}

// Returns the columns of these rows, with each value passed through `convert`. It counts each
// column's cells first, so that they can go straight to their places.
pub fn CellLists.map_transposed(self, convert: fn(T) -> F64) -> CellLists<F64> {
  claim result.size() == @size() and result.is_within(@size())

  var counts = List.filled(@size(), Size(0))
  for done, cell in @cells {
    invariant counts.sum() == done
    invariant every column, count in counts { count == count_in(@cells[..done], column) }

    counts[cell.index] += 1
  }

  var starts: List<Size> = [0]
  for column, count in counts {
    invariant starts[column] == counts[..column].sum()
    invariant every done in 0..column { starts[done + 1] == starts[done] + counts[done] }

    starts.push(starts[column] + count)
  }

  var cells = List.filled(starts[@size()], Cell { index: 0, value: 0.0 })
  for row in 0..@size() {
    invariant every column, count in counts {
      count == count_in(@cells[@starts[row]..], column) and count <= starts[column + 1]
    }

    for at in @starts[row]..@starts[row + 1] {
      invariant every column, count in counts {
        count == count_in(@cells[at..], column) and count <= starts[column + 1]
      }

      cell = @cells[at]
      cells[starts[cell.index + 1] - counts[cell.index]] = Cell {
        index: row,
        value: convert(cell.value),
      }

      counts[cell.index] -= 1
    }
  }

  CellLists { starts, cells }
}

spec fn count_in<T: Float + Ordered>(cells: [Cell<T>], column: Int) -> Int {
  cells.count(cell => cell.index == column)
}
