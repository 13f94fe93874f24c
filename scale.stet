// How a table's numbers become those that elimination works on. Entries and loads are both turned
// into F64s and multiplied by the same power of two, which rounds nothing and leaves the unknowns
// as they were.
import ./cell_lists { Cell }

pub type Scale { factor: F64 }

// Returns a scale that moves these entries away from the ends of F64's range, where a pivot could
// underflow or overflow. Entries that aren't all tiny or all huge are left alone, since those at
// their other end could be lost.
pub fn Scale.new<T: Float + Ordered>(entries: [Cell<T>]) -> Scale {
  shrink = F64.epsilon() * F64.epsilon()
  if entries.all(entry => F64(entry.value).abs() < F64.smallest_normal().sqrt()) {
    Scale { factor: 1.0 / shrink }
  } else if entries.all(entry => F64(entry.value).abs() > F64.max_value().sqrt()) {
    Scale { factor: shrink }
  } else {
    Scale { factor: 1.0 }
  }
}

// Converts an entry or a load.
pub fn Scale.apply<T: Float + Ordered>(self, value: T) -> F64 { F64(value) * @factor }

// Returns the size, at this scale, under which elimination drops a cell. What fills in often fades
// with distance, and takes no slots once it's gone. F64s would keep it seven times as far as F32s
// do. So it's dropped where the table's own floats would lose it, in units of the smallest entry.
// For a table of F64s, that may be too small for an F64, and then this is 0.
pub fn Scale.negligible<T: Float + Ordered>(self, entries: [Cell<T>]) -> F64 {
  smallest = entries.min_by(entry => entry.value.abs()) else return 0.0
  @apply(F64(smallest.value.abs()) * F64(T.smallest_normal() * T.epsilon()))
}
