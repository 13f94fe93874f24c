// Patterns and tables that several of the tests use.
import banded { Layout, Pattern, Position, Table }
import random

pub fn at(row: Int, column: Int) -> Position { Position { row, column } }

// Returns every cell of a table, row by row.
pub fn cells_of(size: Int) -> List<Position> {
  List.filled_by(size * size, n => at(n / size, n % size))
}

pub fn pattern_where(size: Int, is_occupied: fn(Int, Int) -> Bool) -> Pattern {
  Pattern(size, cells_of(size).filter(cell => is_occupied(cell.row, cell.column)))
}

// Each link touches the next.
pub fn chain(size: Int) -> Pattern { pattern_where(size, (r, c) => (r - c).abs() <= 1) }

// A chain whose last link touches its first.
pub fn ring(size: Int) -> Pattern {
  pattern_where(size, (r, c) => (r - c).abs() <= 1 or (r - c).abs() == size - 1)
}

// The main diagonal, and a full last row.
pub fn hub(size: Int) -> Pattern { pattern_where(size, (r, c) => r == c or r == size - 1) }

// Up to three positions in each row, within `reach` of the main diagonal, in no regular
// arrangement. They go row by row, and some rows have none.
pub fn ragged(size: Int, reach: Int, seed: Int) -> Pattern {
  var rng = random.new(seed), positions = List<Position>()
  for row in 0..size {
    var columns = List.filled_by(rng.below(4), _ => row - reach + rng.below(2 * reach + 1))
    columns.sort()
    columns.dedup()
    for column in columns {
      if 0 <= column < size { positions.push(at(row, column)) }
    }
  }

  Pattern(size, positions)
}

// Each entry's value is a 1, its row and its column, as in 132. The background is 0.
pub fn numbered(pattern: Pattern, layout: Layout? = none) -> Table<Int> {
  var table = Table(pattern, 0, layout)
  for cell in pattern.positions {
    table.set(cell.row, cell.column, 100 + 10 * cell.row + cell.column)
  }

  table
}

// A generated pattern, small enough that its positions often share a row or a diagonal.
pub data Sketch { size: SmallSize, picks: List<(u8, u8)> }

pub type SmallSize = Int where 0 <= it <= 7

pub fn Sketch.positions(self) -> List<Position> {
  if @size == 0 { return [] }
  @picks.map(((row, column)) => at(Int(row) % @size, Int(column) % @size))
}

pub fn Sketch.pattern(self) -> Pattern { Pattern(@size, @positions()) }
