// Why a call was refused.
import ./position { Position, max_size }

pub type Problem = bad_size(Int) | outside_table(Position)

pub Problem is Shown {
  fn text(self) -> Text {
    match self {
      :bad_size(size) => "a table has from 0 to {max_size} rows, and can't have {size}"
      :outside_table(at) => "row {at.row}, column {at.column} is outside the table"
    }
  }
}
