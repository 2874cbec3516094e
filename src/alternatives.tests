import random
import ./catalog { Catalog, narrowest }
import ./inches { inch, longest }

fn after(count: Size, gap: Str, widths: [Int]) -> List<Int> {
  stock = widths.map(width => StockWidth(width * inch))
  suggest_after(count, inches.parse(gap), stock).map(width => width / inch)
}

test "each suggestion has one more cabinet, until it comes round to the first" {
  widths = [9, 12, 15, 18, 21, 24]
  expect after(2, "43 1/2", widths) == [15, 15, 12]
  expect after(3, "43 1/2", widths) == [12, 12, 9, 9]
  expect after(each(0, 1, 4, 14), "43 1/2", widths) == [21, 21]
}

test "a number of cabinets that would leave more filler is skipped" {
  expect after(1, "36", [9, 36]) == [9, 9, 9, 9]
  expect after(2, "42", [9, 21]) == [21, 21]
}

test "a gap that's too narrow has no cabinets to offer" {
  expect after(each(0, 1), each("0", "8 15/16"), [9, 12]).is_empty()
}

test "the longest wall goes up to 133 cabinets" {
  widths = Catalog.standard().base
  expect after(132, "1200", widths.map(width => width / inch)) == [12] + List.filled(132, 9)
  expect suggest_after(133, longest, widths) == suggest(longest, widths)
}

// Returns every combination that fits.
fn combinations(gap: Int, widths: [StockWidth]) -> List<List<StockWidth>> {
  width = widths.first() else return [[]]
  var found = List<List<StockWidth>>()
  for count in 0..=gap / width {
    for others in combinations(gap - count * width, widths[1..]) {
      found.push(List.filled(count, width) + others)
    }
  }

  found
}

fn rank(combination: [StockWidth]) -> (Int, Int) {
  (combination.size, combination.sum(width => width * width))
}

test "each suggestion is as good as trying everything" (seed: u64) {
  var rng = random.new(seed)
  (gap, step) = (rng.below(700), [1, 4, inch][rng.below(3)])
  widths = List.filled_by(1 + rng.below(5), _ => StockWidth(narrowest + step * rng.below(10)))
  all = combinations(gap, widths)
  most = all.map(other => other.sum()).max()
  fullest = all.filter(other => other.sum() == most)
  for count in 0..=gap / narrowest + 1 {
    chosen = suggest_after(count, gap, widths)
    expect chosen.sum() == most and chosen.all(width => widths.has(width))
    expect chosen.reversed().is_sorted()
    match fullest.filter(other => other.size > count).map(other => rank(other)).min() {
      some(best) => expect rank(chosen) == best
      none => expect chosen == suggest(gap, widths)
    }
  }
}
