// What a table's numbers show of the units that its rows are in.
//
// A row's own numbers show nothing, since the large ones may be those of an unknown in other units.
// So entries are only compared within a column. A row *towers* in a column if its entry is far
// larger than every other there, or is the only one. It may well do that in the column that it's
// the pivot of, but to tower in two it has to be in larger units.
import ./cell_lists { Cell, CellLists }

// A smaller factor costs about three digits at most, which isn't worth a change of pivot.
const min_tower = 1000.0

// The two largest factors that a row towers by, and the column of the first. A factor of 1 is none.
pub type Towers { column: Int = 0, first: F64 = 1.0, second: F64 = 1.0 }

// Returns each row's towers in the free columns.
pub fn towers_of(columns: CellLists<F64>, is_held: [Bool]) -> List<Towers> {
  require columns.size() == is_held.size
  proved require columns.is_within(is_held.size)
  claim result.size == is_held.size

  var towers = List.filled(is_held.size, Towers {})
  for column in 0..columns.size() {
    if is_held[column] { continue }
    cells = columns.at(column)
    largest = cells.max_by(cell => cell.value.abs()) else continue
    factor = factor_over_others(largest, cells)
    if factor > min_tower { towers[largest.index].add(column, factor) }
  }

  towers
}

// How many times a column's largest entry is the next largest. One that's alone has nothing to be
// compared with, so its row could be in any units, and it towers without limit.
fn factor_over_others(largest: Cell<F64>, cells: [Cell<F64>]) -> F64 {
  if cells.size == 1 { return F64.infinity() }
  var next = 0.0
  for cell in cells {
    if cell.index != largest.index { next = max(next, cell.value.abs()) }
  }

  largest.value.abs() / next
}

fn Towers.add(edit self, column: Int, factor: F64) {
  if factor > @first {
    self = Towers { column, first: factor, second: @first }
  } else if factor > @second {
    @second = factor
  }
}

// How many times larger the row's units are than the others', as far as the numbers show.
pub fn Towers.unit(self) -> F64 { @second }

// How good a pivot the row's `value` in this column would be, as a pair to compare in order.
//
// A pivot's row is added to the others, and would swamp them wherever else it towers, so the first
// half is the value's size divided by that factor. The second is its plain size, which breaks ties.
// Those are common, since the first half is 0 for every row that towers elsewhere without limit.
pub fn Towers.merit(self, column: Int, value: F64) -> (F64, F64) {
  elsewhere = if column == @column { @second } else { @first }
  (value.abs() / elsewhere, value.abs())
}
