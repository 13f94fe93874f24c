// Runs generated steps on a table and on a plain map of its entries, and compares them.
import banded { Entry, Layout, Pattern, Position, Table }
import ./samples { Sketch, at, cells_of }

// A row or a column, which may be just outside the table.
type Near = Int where -1 <= it <= 7

type Step =
  | set(Near, Near, i8)
  | set_widening(Near, Near, i8, Layout?)
  | widen(Near, Near, Near, Near, Layout?)
  | convert(Layout?)
  | transpose(Layout?)

type Steps = List<Step> where it.size <= 16

type Model { size: Int, background: Int, entries: Map<Position, Int> }

fn Model.is_inside(self, cell: Position) -> Bool {
  0 <= cell.row < @size and 0 <= cell.column < @size
}

fn Model.get(self, cell: Position) -> Int { @entries.get(cell) else @background }

// Says whether the smallest shape of a layout that has the entries would store a cell.
fn Model.stores(self, layout: Layout, cell: Position) -> Bool {
  offset = cell.column - cell.row
  offsets = @entries.keys().map(entry => entry.column - entry.row)
  in_row = @entries.keys().filter(entry => entry.row == cell.row)
  @is_inside(cell) and match layout {
    :band => offsets.any(d => d <= offset) and offsets.any(d => d >= offset)
    :diagonals => offsets.has(offset)
    :skyline =>
      in_row.any(e => e.column <= cell.column) and in_row.any(e => e.column >= cell.column)
  }
}

fn Model.choice(self, layout: Layout?) -> Layout {
  layout else Pattern(@size, @entries.keys()).cheapest()
}

fn take_step(edit table: Table<Int>, edit model: Model, step: Step) {
  match step {
    :set(row, column, value) => {
      cell = at(row, column)
      if model.stores(table.layout(), cell) {
        table.set(row, column, value)
        model.entries[cell] = value
      } else if model.is_inside(cell) {
        expect table.set(row, column, value) fails :outside_shape(cell)
      } else {
        expect table.set(row, column, value) fails :outside_table(cell)
      }
    }
    :set_widening(row, column, value, layout) => {
      cell = at(row, column)
      if model.is_inside(cell) {
        before = table.layout()
        was_stored = model.stores(before, cell)
        table.set_widening(row, column, value, layout)
        model.entries[cell] = value
        expect table.layout() == if was_stored { before } else { model.choice(layout) }
      } else {
        expect table.set_widening(row, column, value, layout) fails :outside_table(cell)
      }
    }
    :widen(a, b, c, d, layout) => {
      cells = [at(a, b), at(c, d)]
      if cells.first_where(cell => not model.is_inside(cell)) is some(stray) {
        expect table.widen(cells, layout) fails :outside_table(stray)
      } else {
        table.widen(cells, layout)
        for cell in cells { model.entries[cell] = model.get(cell) }
        expect table.layout() == model.choice(layout)
      }
    }
    :convert(layout) => {
      table = table.converted(layout)
      expect table.layout() == model.choice(layout)
    }
    :transpose(layout) => {
      table = table.transposed(layout)
      model.entries =
        Map.of_pairs(model.entries.map((cell, value) => (at(cell.column, cell.row), value)))
      expect table.layout() == model.choice(layout)
    }
  }
}

fn expect_same(table: Table<Int>, model: Model) {
  for cell in cells_of(model.size + 2).map(cell => at(cell.row - 1, cell.column - 1)) {
    expect table.get(cell.row, cell.column) == model.get(cell)
    expect table.has(cell.row, cell.column) == model.entries.has(cell)
    expect table.stores(cell.row, cell.column) == model.stores(table.layout(), cell)
  }

  entries = model.entries
    .map((cell, value) => Entry { row: cell.row, column: cell.column, value })
    .sorted_by(entry => (entry.row, entry.column))

  expect table.entries() == entries
  expect table.entries_by_column() == entries.sorted_by(entry => (entry.column, entry.row))

  vector = List.filled_by(model.size, i => 1 << (8 * i))
  product = table.multiply_with(vector, 0, (a, b) => a + b, (a, b) => a * b)
  for line in 0..model.size {
    expect table.row(line).list() == entries.filter(entry => entry.row == line)
    expect table.column(line).list() == entries.filter(entry => entry.column == line)
    expect product[line]
      == List.filled_by(model.size, i => model.get(at(line, i)) * vector[i]).sum()
  }
}

test "a table behaves like a map of its entries" (sketch: Sketch, background: i8, steps: Steps) {
  var table = Table(sketch.pattern(), Int(background))
  var model = Model {
    size: sketch.size,
    background,
    entries: Map.of(sketch.positions(), cell => (cell, Int(background))),
  }

  expect_same(table, model)
  for step in steps {
    take_step(edit table, edit model, step)
    expect_same(table, model)
  }
}

test "widening within a layout keeps every cell that was stored" (
  sketch: Sketch,
  layout: Layout,
  row: u8,
  column: u8,
) {
  if sketch.size == 0 { return }
  before = Table(sketch.pattern(), 0, layout)
  var after = copy before
  after.widen([at(Int(row) % sketch.size, Int(column) % sketch.size)], layout)
  expect cells_of(sketch.size)
    .all(c => after.stores(c.row, c.column) or not before.stores(c.row, c.column))
}
