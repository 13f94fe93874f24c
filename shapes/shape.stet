// The three layouts behind one interface. A shape says which cells are stored and in which slots,
// and holds no values.
import ../position {
  Coordinate, Line, Position, Side, are_in_row_order, are_inside, has_cell, is_inside,
}
import ./band { Band }
import ./diagonals { Diagonals }
import ./layout { Layout }
import ./skyline { Skyline }

// What a layout takes, in slots. A slot holds one value, or one number of the index.
pub data Price { values: Int, index: Int }

pub fn Price.slots(self) -> Int { @values + @index }

pub type Shape = band(Band) | diagonals(Diagonals) | skyline(Skyline)

// Returns a shape for the positions, in the layout that's named, or else in the cheapest.
pub fn Shape.choose(layout: Layout?, size: Side, positions: [Position]) -> Shape {
  proved require are_inside(size, positions)
  claim result.covers(size, positions) and result.follows_layout(positions)
  claim result.layout() == (layout else Layout.cheapest(size, positions))
  claim layout is not none or result.is_cheapest(positions)

  if layout is some(named) {
    Shape.covering(named, size, positions)
  } else {
    Shape.cheapest(size, positions)
  }
}

// Returns the smallest shape of this layout that has all of the positions.
pub fn Shape.covering(layout: Layout, size: Side, positions: [Position]) -> Shape {
  proved require are_inside(size, positions)
  claim result.layout() == layout and result.covers(size, positions) and result.hugs(positions)
  claim result.follows_layout(positions)

  shape: Shape = match layout {
    :band => :band(Band.covering(size, positions))
    :diagonals => :diagonals(Diagonals.covering(size, positions))
    :skyline => :skyline(Skyline.covering(size, positions))
  }

  proof {
    match shape {
      :band(band) => band.follows_layout(positions)
      :diagonals(diagonals) => diagonals.follows_layout(positions)
      :skyline(skyline) => skyline.follows_layout(positions)
    }
  }

  shape
}

// Returns the shape with the fewest slots that has all of the positions. A tie goes to the band and
// then to the diagonals, which have the simpler indexes.
pub fn Shape.cheapest(size: Side, positions: [Position]) -> Shape {
  proved require are_inside(size, positions)
  claim result.covers(size, positions) and result.follows_layout(positions)
  claim result.layout() == Layout.cheapest(size, positions)
  claim identical(result, Shape.covering(result.layout(), size, positions))
  claim every layout: Layout {
    result.price().slots() <= Shape.covering(layout, size, positions).price().slots()
  }

  claim result.is_cheapest(positions)

  band = Shape.covering(:band, size, positions)
  diagonals = Shape.covering(:diagonals, size, positions)
  proof band.is_smallest(positions)
  proof diagonals.is_smallest(positions)
  best = cheaper(band, diagonals)

  // Pricing a skyline takes memory for every row, which may be far more than the table will need.
  if best.price().slots() <= Skyline.index_slots_for(size) { return best }

  skyline = Shape.covering(:skyline, size, positions)
  proof skyline.is_smallest(positions)
  cheaper(best, skyline)
}

fn cheaper(take preferred: Shape, take other: Shape) -> Shape {
  if other.price().slots() < preferred.price().slots() { other } else { preferred }
}

pub fn Shape.layout(self) -> Layout {
  match self {
    :band(_) => :band
    :diagonals(_) => :diagonals
    :skyline(_) => :skyline
  }
}

pub fn Shape.size(self) -> Side {
  match self {
    :band(band) => band.size
    :diagonals(diagonals) => diagonals.size
    :skyline(skyline) => skyline.bounds.size
  }
}

pub fn Shape.price(self) -> Price {
  match self {
    :band(band) => Price { values: band.value_slots(), index: band.index_slots() }
    :diagonals(list) => Price { values: list.value_slots(), index: list.index_slots() }
    :skyline(skyline) => Price { values: skyline.value_slots(), index: skyline.index_slots() }
  }
}

// Returns where a cell's value is kept, or none if it's outside the shape.
pub fn Shape.slot(self, row: Int, column: Int) -> Int? {
  claim (result is not none) == @stores(row, column)
  claim if result is some(slot) {
    0 <= slot < @price().values and is_inside(@size(), row, column)
  }

  match self {
    :band(band) => band.slot(row, column)
    :diagonals(diagonals) => diagonals.slot(row, column)
    :skyline(skyline) => skyline.slot(row, column)
  }
}

// Returns the first step along a line that's stored, from `step` on.
pub fn Shape.next_stored(self, line: Line, step: Coordinate) -> Int? {
  claim if result is some(next) {
    step <= next < @size() and @stores(line.at(next).row, line.at(next).column)
  }

  claim every skipped in step..(result else @size()) {
    not @stores(line.at(skipped).row, line.at(skipped).column)
  }

  Position { row, column } = line.at(step)
  if not is_inside(@size(), row, column) { return none }
  match (self, line) {
    (:band(band), :row(_)) => band.next_in_row(row, column)
    (:band(band), :column(_)) => band.next_in_column(row, column)
    (:diagonals(diagonals), :row(_)) => diagonals.next_in_row(row, column)
    (:diagonals(diagonals), :column(_)) => diagonals.next_in_column(row, column)
    (:skyline(skyline), :row(_)) => skyline.next_in_row(row, column)
    (:skyline(skyline), :column(_)) => skyline.next_in_column(row, column)
  }
}

// Returns the stored cells whose slots pass a test, row by row.
pub fn Shape.cells_where(self, keep: fn(Int) -> Bool) -> List<Position> {
  claim are_inside(@size(), result) and are_in_row_order(result)
  claim every at: Position {
    has_cell(result, at.row, at.column) == (@slot(at.row, at.column) is some(slot) and keep(slot))
  }

  var cells = List<Position>()
  for row in 0..@size() {
    invariant are_in_row_order(cells) and every at in cells { at.row < row }
    invariant every at in cells { @slot(at.row, at.column) is some(slot) and keep(slot) }
    invariant every at: Position {
      if at.row < row and @slot(at.row, at.column) is some(slot) and keep(slot) { cells.has(at) }
    }

    var step: Coordinate = 0
    while @next_stored(:row(row), step) is some(column) {
      invariant are_in_row_order(cells)
      invariant every at in cells { (at.row, at.column) < (row, step) }
      invariant every at: Position {
        is_done = at.row < row or (at.row == row and at.column < step)
        if is_done and @slot(at.row, at.column) is some(slot) and keep(slot) { cells.has(at) }
      }

      decreases @size() - step

      if keep(@slot(row, column) else never) { cells.push(Position { row, column }) }
      step = column + 1
    }
  }

  cells
}

pub proof fn Shape.shares_no_slot(self, a: Position) {
  require @stores(a.row, a.column)
  claim every b: Position { b == a or @slot(b.row, b.column) != @slot(a.row, a.column) } by {
    if a != b {
      match self {
        :band(band) => band.shares_no_slot(a, b)
        :diagonals(diagonals) => diagonals.shares_no_slot(a, b)
        :skyline(skyline) => skyline.shares_no_slot(a, b)
      }
    }
  }
}

pub spec fn Shape.stores(self, row: Int, column: Int) -> Bool {
  match self {
    :band(band) => band.stores(row, column)
    :diagonals(diagonals) => diagonals.stores(row, column)
    :skyline(skyline) => skyline.stores(row, column)
  }
}

pub spec fn Shape.covers(self, size: Int, positions: [Position]) -> Bool {
  @size() == size and every at in positions { @stores(at.row, at.column) }
}

// The shape stores the cells and takes the slots that README.md gives for its layout.
pub spec fn Shape.follows_layout(self, positions: [Position]) -> Bool {
  @price().values == @layout().values(@size(), positions)
    and @price().index == @layout().index(@size(), positions)
    and every at: Position {
      @stores(at.row, at.column) == @layout().stores(@size(), positions, at.row, at.column)
    }
}

// Nobody could do better by hand, in any of the layouts.
pub spec fn Shape.is_cheapest(self, positions: [Position]) -> Bool {
  every other: Shape {
    if other.covers(@size(), positions) { @price().slots() <= other.price().slots() }
  }
}

// The shape reaches no further than the positions make it.
pub spec fn Shape.hugs(self, positions: [Position]) -> Bool {
  match self {
    :band(band) => band.hugs(positions)
    :diagonals(diagonals) => diagonals.hugs(positions)
    :skyline(skyline) => skyline.hugs(positions)
  }
}

proof fn Shape.is_smallest(self, positions: [Position]) {
  require @hugs(positions)
  claim every other: Shape {
    if other.layout() == @layout() and other.covers(@size(), positions) {
      @price().slots() <= other.price().slots()
    }
  } by {
    if other.covers(@size(), positions) {
      if self is :band(a) and other is :band(b) { a.is_smallest(positions, b) }
      if self is :diagonals(a) and other is :diagonals(b) { a.is_smallest(positions, b) }
      if self is :skyline(a) and other is :skyline(b) { a.is_smallest(positions, b) }
    }
  }
}
