test "every range of every short list has each of its items once" {
  size = each(0..20)
  sums = RangeSums(List.filled_by(size, i => 1 << i), 0, (a, b) => a + b)
  for to in 0..=size {
    for from in 0..=to {
      var total = 0
      sums.add_to(edit total, from, to, (a, b) => a + b)
      expect total == (1 << to) - (1 << from)
    }
  }
}
