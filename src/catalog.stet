// The widths that cabinets come in, and the best way to fill a gap with them.
import ./inches { Length, inch, longest }
import ./item { Row }

// A narrower cabinet than this is a slip of the keys, such as "1 2" for "12".
pub const narrowest = 3 * inch

pub type StockWidth = Int where narrowest <= it <= longest
pub type Widths = List<StockWidth> where it.size > 0

// Sink bases and pantries come in the base widths too.
pub data Catalog { base: Widths, upper: Widths }

pub fn Catalog.standard() -> Catalog {
  Catalog {
    base: [9, 12, 15, 18, 21, 24, 27, 30, 33, 36].map(width => stock(width)),
    upper: [12, 15, 18, 21, 24, 27, 30, 33, 36].map(width => stock(width)),
  }
}

// Returns the widths that gaps in this row are filled with.
pub fn Catalog.for_row(self, row: Row) -> [StockWidth] {
  match row {
    :base => @base
    :upper => @upper
    :pipes => []
  }
}

// A file may list a row's widths in any order, and more than once.
pub fn Catalog.has_same_widths(self, other: Catalog, row: Row) -> Bool {
  (ours, theirs) = (@for_row(row), other.for_row(row))
  ours.all(width => theirs.has(width)) and theirs.all(width => ours.has(width))
}

fn stock(whole_inches: Int) -> StockWidth { whole_inches * inch }

// The best way that's known to make one exact total. `last` is one of its widths, and the rest are
// the best way to make what's left.
data Way { count: Int, squares: Int, last: Length }

// Fewer cabinets cost less. Among as many, the smallest sum of squares has the most even widths.
fn Way.is_better_than(self, other: Way) -> Bool {
  (@count, @squares) < (other.count, other.squares)
}

// Returns the cabinets that leave the least filler in a gap, widest first.
pub fn suggest(gap: Length, widths: [StockWidth]) -> List<StockWidth> {
  claim result.sum() <= gap
  claim every width in result { widths.has(width) }

  // No combination that fits leaves less filler.
  claim every other: List<StockWidth> {
    if other.all(width => widths.has(width)) and other.sum() <= gap { other.sum() <= result.sum() }
  }

  ways = best_ways(gap, widths)
  total = ways.find_last_where(way => way is not none) else panic("no cabinets make a total of 0")
  prove every other: List<StockWidth> {
    if other.all(width => widths.has(width)) and other.sum() <= gap {
      ways[other.sum()] is not none
    }
  } by {
    has_a_way(ways, widths, other)
  }

  var chosen = List<StockWidth>(), left = total
  while left > 0 {
    invariant 0 <= left <= gap and ways[left] is not none and chosen.sum() + left == total

    way = ways[left] else panic("what's left of a way has a way too")
    chosen.push(way.last)
    left -= way.last
  }

  chosen.sort_by(width => -width)
  chosen
}

// Returns the best way to make each total from 0 to `gap`, or none where there's no way.
fn best_ways(gap: Length, widths: [StockWidth]) -> List<Way?> {
  claim result.size == gap + 1 and misses_nothing(result, widths) and leads_back(result, widths)

  var ways: List<Way?> = [Way { count: 0, squares: 0, last: 0 }]
  for total in 1..gap + 1 {
    invariant ways.size == total and misses_nothing(ways, widths) and leads_back(ways, widths)

    ways.push(next_way(ways, widths))
  }

  ways
}

// Returns the best way to make the total `ways.size`, given those for all smaller totals.
fn next_way(ways: [Way?], widths: [StockWidth]) -> Way? {
  claim every width in widths {
    if width <= ways.size and ways[ways.size - width] is not none { result is not none }
  }

  claim if result is some(way) {
    widths.any(width => width == way.last)
      and way.last <= ways.size
      and ways[ways.size - way.last] is not none
  }

  var best: Way? = none
  for width in widths {
    if width <= ways.size and ways[ways.size - width] is some(rest) {
      way = Way { count: rest.count + 1, squares: rest.squares + width * width, last: width }
      if best is not some(known) or way.is_better_than(known) { best = way }
    }
  }

  best
}

// A total that has a way still has one when any width is added.
spec fn misses_nothing(ways: [Way?], widths: [StockWidth]) -> Bool {
  ways.size > 0 and ways[0] is not none and every total in 0..ways.size {
    every width in widths {
      if width <= total and ways[total - width] is not none { ways[total] is not none }
    }
  }
}

// Taking the last width off a way leaves a total that has a way.
spec fn leads_back(ways: [Way?], widths: [StockWidth]) -> Bool {
  every total in 1..ways.size {
    if ways[total] is some(way) {
      widths.any(width => width == way.last)
        and way.last <= total
        and ways[total - way.last] is not none
    }
  }
}

proof fn has_a_way(ways: [Way?], widths: [StockWidth], combination: [StockWidth]) {
  require misses_nothing(ways, widths)
  require combination.all(width => widths.has(width)) and combination.sum() < ways.size
  claim ways[combination.sum()] is not none

  if combination.size > 0 { has_a_way(ways, widths, combination[..combination.size - 1]) }
}
