// Why a call was refused.
import ./position { Position, max_size }

pub type Problem =
  | bad_size(Int)
  | outside_table(Position)
  | outside_shape(Position)  // The cell is in the table, and widening would make room for it.
  | wrong_length(Int)  // A vector has this many items, and not one for each column.
  | too_large(Int)  // The layout needs this many values, which is more than a list can hold.

pub Problem is Shown {
  fn text(self) -> Text {
    match self {
      :bad_size(size) => "a table has from 0 to {max_size} rows, and can't have {size}"
      :outside_table(at) => "row {at.row}, column {at.column} is outside the table"
      :outside_shape(at) => "row {at.row}, column {at.column} is outside the stored shape"
      :wrong_length(length) => "a vector of {length} items doesn't have one for each column"
      :too_large(values) => "the layout needs {values} values, which is more than a list can hold"
    }
  }
}

// Why a table couldn't be prepared for solving.
pub type PrepareProblem =
  | undetermined(Int)  // The free rows don't determine this unknown.

pub PrepareProblem is Shown {
  fn text(self) -> Text {
    match self {
      :undetermined(unknown) => "the free rows don't determine unknown {unknown}"
    }
  }
}
