// Heat spreads along a pipe, which is then closed into a ring.
import banded { Layout, Pattern, Position, Table }

const segments = 12

// In each step, a segment gives this share of its heat to each of its neighbors.
const share = 0.25

// Lets heat flow both ways between two segments.
fn join(edit flow: Table<F64>, a: Int, b: Int) {
  for (from, to) in [(a, b), (b, a)] {
    flow.set_widening(to, from, share)
    flow.set(from, from, flow.get(from, from) - share)
  }
}

fn show(title: Str, flow: Table<F64>) {
  pattern = flow.pattern()
  prices = Layout.all.map(layout => "{layout} {pattern.price(layout).slots()}")
  Console.print("{title}: stored as {flow.layout()} (slots: {prices.join(", ")})")

  // An x is an entry, an o is padding, and a dot isn't stored.
  for row in 0..segments {
    var line = " "
    for column in 0..segments {
      line.add(
        if flow.has(row, column) { " x" } else if flow.stores(row, column) { " o" } else { " ." }
      )
    }

    Console.print(line)
  }

  var heat = List.filled_by(segments, i => if i == 0 { 100.0 } else { 0.0 })
  for _ in 0..10 { heat = flow.multiply(heat) }
  Console.print("  heat after 10 steps: {heat.map(degrees => degrees.to_fixed(0)).join(" ")}")
}

fn main() {
  // Each segment touches itself and its neighbors.
  var positions = List<Position>()
  for row in 0..segments {
    for column in max(row - 1, 0)..min(row + 2, segments) {
      positions.push(Position { row, column })
    }
  }

  var flow = Table(Pattern(segments, positions), 0.0)
  for i in 0..segments { flow.set(i, i, 1.0) }
  for i in 1..segments { join(edit flow, i - 1, i) }
  show("A pipe", flow)

  flow.set(0, segments - 1, share) catch problem { Console.print("\nRefused: {problem}\n") }

  join(edit flow, 0, segments - 1)
  show("A ring", flow)
}
