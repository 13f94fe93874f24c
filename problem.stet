// Why a call was refused.
import ./position { Position, max_size }

pub type Problem =
  | bad_size(Int)
  | outside_table(Position)
  | outside_shape(Position)  // The cell is in the table, and widening would make room for it.
  | wrong_length(Int)  // A vector has this many items, and not one for each column.
  | too_large(Int)  // The layout needs this many values, which is more than a list can hold.

pub Problem is Shown {
  fn text(self) -> Text {
    match self {
      :bad_size(size) => "a table has from 0 to {max_size} rows, and can't have {size}"
      :outside_table(at) => "row {at.row}, column {at.column} is outside the table"
      :outside_shape(at) => "row {at.row}, column {at.column} is outside the stored shape"
      :wrong_length(length) => "a vector of {length} items doesn't have one for each column"
      :too_large(values) => "the layout needs {values} values, which is more than a list can hold"
    }
  }
}

// Why a table couldn't be prepared for solving.
pub type PrepareProblem =
  | background_not_zero
  | held_outside_table(Int)
  | entry_not_finite(Position)  // This is the first such entry, in row order.
  | over_limit                  // The system needs more slots than the caller allowed.
  | undetermined(Int)           // The free rows don't determine this unknown.

pub PrepareProblem is Shown {
  fn text(self) -> Text {
    match self {
      :background_not_zero => "a table can only be solved if its background is zero"
      :held_outside_table(unknown) => "held unknown {unknown} is outside the table"
      :entry_not_finite(at) => "row {at.row}, column {at.column} is infinite or NaN"
      :over_limit => "the system needs more slots than its limit"
      :undetermined(unknown) => "the free rows don't determine unknown {unknown}"
    }
  }
}

// How far a free row of the table times an answer is from that row's load.
pub data Misfit { row: Int, amount: F64 }

// Why a prepared system gave no answer.
pub type SolveProblem =
  | wrong_length(Int)     // The list has this many items, and not one for each row.
  | item_not_finite(Int)  // This is the first such item.
  | bad_tolerance
  | bad_cutoff
  | not_finite      // The answer or a misfit overflowed.
  | misfit(Misfit)  // This is the largest, and the first of equals.

pub SolveProblem is Shown {
  fn text(self) -> Text {
    match self {
      :wrong_length(length) => "a list of {length} items doesn't have one for each row"
      :item_not_finite(item) => "item {item} is infinite or NaN"
      :bad_tolerance => "a tolerance can't be negative or NaN"
      :bad_cutoff => "a cutoff can't be negative, infinite or NaN"
      :not_finite => "the answer or a misfit is infinite or NaN"
      :misfit(worst) =>
        "row {worst.row} misses its load by {worst.amount}, which is over the tolerance"
    }
  }
}
