import banded { Layout, Pattern, Position, Price, Problem }
import ./samples { Sketch, at, cells_of, chain, hub, ring }

test "a chain is cheapest as a band" {
  expect chain(10).price(:band) == Price { values: 30, index: 2 }
  expect chain(10).price(:diagonals) == Price { values: 28, index: 6 }
  expect chain(10).price(:skyline) == Price { values: 28, index: 23 }

  // The other two have fewer values, so it's the index that decides.
  expect chain(10).cheapest() == :band
}

test "a ring is cheapest as diagonals" {
  expect Layout.all.map(layout => ring(10).price(layout).slots()) == [192, 40, 67]
  expect ring(10).cheapest() == :diagonals
}

test "one long row is cheapest as a skyline" {
  expect Layout.all.map(layout => hub(10).price(layout).slots()) == [102, 75, 42]
  expect hub(10).cheapest() == :skyline
}

test "a tie goes to the band, and then to the diagonals" {
  main_diagonal = Pattern(3, [at(1, 1)])
  expect Layout.all.map(layout => main_diagonal.price(layout).slots()) == [5, 5, 10]
  expect main_diagonal.cheapest() == :band

  tied = Pattern(4, [at(0, 0), at(1, 2), at(2, 3), at(3, 1)])
  expect Layout.all.map(layout => tied.price(layout).slots()) == [18, 15, 15]
  expect tied.cheapest() == :diagonals
}

test "a size or a position that no table has is refused" {
  size = each(-1, (1 << 31) + 1, Int.min_value(), Int.max_value())
  expect Pattern(size, []) fails :bad_size(size)

  stray = each(at(3, 0), at(0, 3), at(-1, 0), at(0, -1), at(Int.min_value(), Int.max_value()))
  expect Pattern(3, [at(0, 0), stray]) fails :outside_table(stray)
}

test "a refusal says what was wrong" {
  expect "{Problem.bad_size(-1)}" == "a table has from 0 to 2147483648 rows, and can't have -1"
  expect "{Problem.outside_table(at(3, 0))}" == "row 3, column 0 is outside the table"
  expect "{Problem.outside_shape(at(0, 2))}" == "row 0, column 2 is outside the stored shape"
  expect "{Problem.wrong_length(3)}" == "a vector of 3 items doesn't have one for each column"
  expect "{Problem.too_large(1 << 50)}".contains("needs 1125899906842624 values")
}

// Prices a layout by counting cells, as README.md describes it.
fn counted_price(layout: Layout, size: Int, positions: [Position]) -> Price {
  offsets = Set.of(positions.map(p => p.column - p.row)).keys()
  match layout {
    :band => {
      width = if offsets.is_empty() {
        0
      } else {
        (offsets.max() else 0) - (offsets.min() else 0) + 1
      }

      Price { values: size * width, index: 2 }
    }
    :diagonals => {
      values = cells_of(size).count(cell => offsets.has(cell.column - cell.row))
      Price { values, index: 2 * offsets.size }
    }
    :skyline => {
      values = cells_of(size).count(cell => {
        in_row = positions.filter(p => p.row == cell.row)
        in_row.any(p => p.column <= cell.column) and in_row.any(p => p.column >= cell.column)
      })

      Price { values, index: 2 * size + 3 }
    }
  }
}

test "prices agree with counting the cells, and the lowest is chosen" (sketch: Sketch) {
  pattern = sketch.pattern()
  counted = Layout.all.map(layout => counted_price(layout, sketch.size, sketch.positions()))
  expect Layout.all.map(layout => pattern.price(layout)) == counted
  expect Int(pattern.cheapest()) == counted.find_min_by(price => price.values + price.index)
}
