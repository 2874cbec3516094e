fn suggested(gap: Str, widths: [Int]) -> List<Int> {
  suggest(inches.parse(gap), widths.map(width => stock(width))).map(width => width / inch)
}

test "the least filler beats taking the widest first" {
  expect suggested("42", [21, 36]) == [21, 21]
  expect suggested("47 1/2", [9, 20, 36]) == [20, 9, 9, 9]
}

test "ties go to the fewest cabinets, and then to the most even" {
  expect suggested("36", [9, 18, 36]) == [36]
  expect suggested("45", [36, 9, 21, 24]) == [24, 21]
}

test "a gap that's too narrow gets nothing" {
  expect suggested(each("0", "8 15/16"), [9, 12]).is_empty()
  expect suggested("9", [9, 12]) == [9]
}

test "the longest wall is filled" { expect suggest(longest, Catalog.standard().base).size == 34 }

// Tries every count of every width, and returns the least filler and the fewest cabinets for that.
fn best_by_trying(gap: Int, widths: [StockWidth]) -> (Int, Int) {
  width = widths.first() else return (gap, 0)
  var best = (gap, 0)
  for count in 0..=gap / width {
    (filler, others) = best_by_trying(gap - count * width, widths[1..])
    if (filler, others + count) < best { best = (filler, others + count) }
  }

  best
}

type SmallGap = Int where 0 <= it <= 700
type SmallWidth = StockWidth where it <= 200

test "a suggestion is as good as trying everything" (gap: SmallGap, small: [SmallWidth; 3]) {
  widths = small.map(width => StockWidth(width))
  chosen = suggest(gap, widths)
  expect (gap - chosen.sum(), chosen.size) == best_by_trying(gap, widths)
}
