// The order in which unknowns are eliminated.
//
// Row exchanges only keep numbers from growing if each row's unknowns come close together. In a
// ring that's taken as it's numbered, the first row waits for the last unknown, and what it passes
// on can grow at every step. Going round both sides at once makes the ring a narrow band.
import ./cell_lists { Cell, CellLists }
import ./position { Coordinate, Side, max_size }

// Each step's unknown. The list is empty if they're taken as they're numbered.
pub type Order { unknowns: List<Coordinate> }

// Any order this narrow takes few slots. A wider one could take far more than the caller's own.
const max_span = 64

// Saving fewer steps than this does too little to be worth a slot for each unknown.
const min_gain = 4

pub fn Order.as_numbered() -> Order { Order { unknowns: [] } }

// A row's span is the number of steps from its first free unknown to its last. This renumbers if a
// search from neighbor to neighbor makes the longest span short, and shorter than it was. That's
// the reverse Cuthill-McKee order, without its sorting.
pub fn Order.new<T: Float + Ordered>(
  rows: CellLists<T>,
  columns: CellLists<F64>,
  is_held: [Bool],
) -> Order {
  require rows.size() == is_held.size, columns.size() == is_held.size, is_held.size <= max_size
  proved require rows.is_within(is_held.size) and columns.is_within(is_held.size)
  claim result.is_for(is_held.size)

  var longest = 0
  for row in 0..rows.size() { longest = max(longest, span_of(rows.at(row), is_held)) }

  // No order could gain enough on a table this narrow, since a span is at least 1.
  if longest <= min_gain { return Order.as_numbered() }
  allowed = min(longest - min_gain, max_span)

  var found = Found(is_held.size), done = 0
  for start in 0..is_held.size {
    invariant found.is_listed.size == is_held.size
      and every earlier in 0..start { found.is_listed[earlier] }

    found.add(start)
    while done < found.unknowns.size {
      invariant found.is_listed.size == is_held.size
        and every earlier in 0..=start { found.is_listed[earlier] }
      decreases is_held.size - done

      unknown = found.unknowns[done]
      if not is_held[unknown] {
        for entry in columns.at(unknown) { found.add_free(rows.at(entry.index), is_held) }
      }

      // If this is a row's first unknown, its others are all in the rest of the list. So no span
      // is longer than that rest ever gets, and the search gives up once it's over what's allowed.
      if found.unknowns.size - done > allowed { return Order.as_numbered() }
      done += 1
    }
  }

  // Reversing changes no span, but less fills in. Eliminating an unknown links the neighbors that
  // it has left, so the tips of branches should go before the junction that they were found from.
  Order { unknowns: found.unknowns.reversed() }
}

// The unknowns that the search has reached, each once.
type Found { unknowns: List<Coordinate>, is_listed: List<Bool> }
  claim @unknowns.size == @is_listed.count(is_listed => is_listed)
  claim every unknown in @unknowns { unknown < @is_listed.size }

fn Found.new(size: Side) -> Found { Found { unknowns: [], is_listed: List.filled(size, false) } }

fn Found.add(edit self, unknown: Coordinate) {
  require unknown < @is_listed.size
  claim @is_listed[unknown] and @keeps(old self)

  if @is_listed[unknown] { return }
  @is_listed[unknown] = true
  @unknowns.push(unknown)
}

fn Found.add_free<T: Float + Ordered>(edit self, row: [Cell<T>], is_held: [Bool]) {
  claim @keeps(old self)

  for cell in row {
    invariant @keeps(old self)

    if not is_held[cell.index] { @add(cell.index) }
  }
}

spec fn Found.keeps(self, before: Found) -> Bool {
  @is_listed.size == before.is_listed.size
    and @unknowns.size >= before.unknowns.size
    and every unknown, was_listed in before.is_listed { not was_listed or @is_listed[unknown] }
}

fn span_of<T: Float + Ordered>(row: [Cell<T>], is_held: [Bool]) -> Int {
  first = row.first_where(cell => not is_held[cell.index]) else return 0
  last = row.last_where(cell => not is_held[cell.index]) else return 0
  last.index - first.index + 1
}

pub spec fn Order.is_for(self, size: Int) -> Bool {
  (@unknowns.size == 0 or @unknowns.size == size) and every unknown in @unknowns { unknown < size }
}

pub fn Order.slots(self) -> Int { @unknowns.size }

pub fn Order.unknown_of(self, step: Int) -> Int {
  if @unknowns.is_empty() { step } else { @unknowns[step] }
}

// Given an item for each step, returns the item of each unknown.
pub fn Order.by_unknown(self, take items: List<F64>) -> List<F64> {
  if @unknowns.is_empty() { return items }
  var moved = List.filled(items.size, 0.0)
  for step, unknown in @unknowns { moved[unknown] = items[step] }
  moved
}
