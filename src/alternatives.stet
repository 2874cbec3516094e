// What `n` does: it steps a stretch through the other ways to fill it, which have more cabinets
// than its first suggestion.
import ./catalog { Catalog, StockWidth, narrowest, suggest }
import ./filling { has_just, reaches }
import ./floor { InsideCorners }
import ./inches { Length }
import ./item { Item, Row }
import ./run { Piece }
import ./wall { Wall }

part proofs/alternatives

// Fills a stretch with the suggestion that follows the cabinets that it has now.
pub fn fill_next(
  edit wall: Wall,
  row: Row,
  stretch: Piece,
  catalog: Catalog,
  corners: InsideCorners,
) {
  require row is not :pipes
  proved require run.is_free(wall.mine(), row, stretch.start, stretch.end())
  proved require every item in wall.items {
    if reaches(item, row, stretch) { item.is_suggested_in(row, stretch.start, stretch.end()) }
  }

  claim wall.mine() == (old wall).mine()
  claim every item: Item {
    wall.items.has(item) == (old wall).items.has(item)
      or item.is_suggested_in(row, stretch.start, stretch.end())
  }

  claim has_just(wall, row, stretch, next_widths(old wall, row, stretch, catalog))

  widths = next_widths(wall, row, stretch, catalog)
  wall.remove_suggested(row, stretch.start, stretch.end())
  filling.lay(edit wall, row, stretch, widths, corners)
}

pub fn next_widths(wall: Wall, row: Row, stretch: Piece, catalog: Catalog) -> List<StockWidth> {
  require row is not :pipes
  claim result == suggest(stretch.width, run.stock_of(catalog, row))
    or result == suggest_after(
      suggested_in(wall, row, stretch).size,
      stretch.width,
      run.stock_of(catalog, row),
    )

  has_open_space = run.pieces(wall, row, catalog)
    .any(piece => piece.content is :open and stretch.start <= piece.start < stretch.end())
  if has_open_space { return suggest(stretch.width, catalog.for_row(row)) }

  suggest_after(suggested_in(wall, row, stretch).size, stretch.width, catalog.for_row(row))
}

// Returns a stretch's cabinets from left to right.
pub fn suggested_in(wall: Wall, row: Row, stretch: Piece) -> List<Item> {
  wall.items.filter(item => item.is_suggested_in(row, stretch.start, stretch.end()))
}

// Returns the suggestion that follows one of `count` cabinets, widest first. A number of cabinets
// that would leave more filler than the first suggestion is skipped.
pub fn suggest_after(count: Size, gap: Length, widths: [StockWidth]) -> List<StockWidth> {
  claim result.sum() <= gap and is_from(result, widths)
  claim every i in 1..result.size { result[i - 1] >= result[i] }

  // No combination that fits leaves less filler.
  claim every other: List<StockWidth> {
    if is_from(other, widths) and other.sum() <= gap { other.sum() <= result.sum() }
  }

  // The number only rises, and can't rise forever, so it comes round to the first suggestion.
  claim count < result.size <= gap / narrowest or result == suggest(gap, widths)

  // No number that leaves as little filler is skipped.
  claim every other: List<StockWidth> {
    if is_from(other, widths) and other.sum() == result.sum() {
      if suggest(gap, widths).size <= count < other.size {
        count < result.size and is_as_good(result, other)
      }
    }
  }

  claim if count < suggest(gap, widths).size { result == suggest(gap, widths) }

  first = suggest(gap, widths)
  if count < first.size { return first }

  split(first.sum(), widths, more_than: count) else first
}

spec fn is_from(combination: [StockWidth], widths: [StockWidth]) -> Bool {
  combination.all(width => widths.has(width))
}

spec fn squares_of(combination: [StockWidth]) -> Int { combination.sum(width => width * width) }

// It has fewer cabinets, or as many that are at least as even.
spec fn is_as_good(chosen: [StockWidth], other: [StockWidth]) -> Bool {
  chosen.size < other.size
    or (chosen.size == other.size and squares_of(chosen) <= squares_of(other))
}

// For one number of cabinets, this has the smallest sum of squared widths that makes each total, or
// none if that many can't make it. The smallest sum has the most even widths.
type Layer = List<u32?>

// Returns the most even of the shortest combinations that have more than this many cabinets, and
// make exactly `total`.
fn split(total: Length, widths: [StockWidth], more_than: Size) -> List<StockWidth>? {
  claim if result is some(chosen) {
    is_from(chosen, widths)
      and chosen.sum() == total
      and chosen.size > more_than
      and every i in 1..chosen.size { chosen[i - 1] >= chosen[i] }
  }

  claim every other: List<StockWidth> {
    if is_from(other, widths) and other.sum() == total and other.size > more_than {
      result is some(chosen) and is_as_good(chosen, other)
    }
  }

  var no_cabinets: Layer = List.filled(total + 1, none)
  no_cabinets[0] = 0

  most = total / (try widths.min())
  var layers: List<Layer> = [no_cabinets]
  for count in 1..most + 1 {
    invariant layers.size == count and are_layers(layers, total, widths)
    invariant every other: List<StockWidth> {
      if is_from(other, widths) and other.sum() == total { not (more_than < other.size < count) }
    }

    layers.push(next_layer(layers[count - 1], widths))
    prove every other: List<StockWidth> {
      if is_from(other, widths) and other.sum() == total and other.size == count {
        layers[count][total] is some(best) and best <= squares_of(other)
      }
    } by {
      is_covered(layers, total, widths, other)
    }

    if count > more_than and layers[count][total] is not none {
      return read_back(layers, total, widths)
    }
  }

  none
}

// Returns the layer for one more cabinet.
fn next_layer(layer: Layer, widths: [StockWidth]) -> Layer {
  claim misses_nothing(layer, result, widths) and leads_back(layer, result, widths)

  var next: Layer = List.filled(layer.size, none)
  for total, entry in layer {
    // With widths in whole inches, few totals can be made, so this skips most of the work.
    rest = entry else continue
    for width in widths {
      if total + width >= next.size { continue }

      squares = rest + u32(width * width)
      if next[total + width] is not some(known) or squares < known { next[total + width] = squares }
    }
  }

  next
}

// Returns the cabinets that make `total` in the last layer, widest first.
fn read_back(layers: [Layer], total: Length, widths: [StockWidth]) -> List<StockWidth> {
  proved require are_layers(layers, total, widths) and layers[layers.size - 1][total] is not none
  claim is_from(result, widths) and result.sum() == total and result.size == layers.size - 1
  claim layers[layers.size - 1][total] is some(best) and squares_of(result) == best
  claim every i in 1..result.size { result[i - 1] >= result[i] }

  var chosen = List<StockWidth>(), left: Int = total
  for count in reverse 1..layers.size {
    invariant 0 <= left <= total
      and chosen.sum() + left == total
      and chosen.size == layers.size - count
    invariant layers[count - 1][left] is some(rest)
      and layers[layers.size - 1][total] is some(best)
      and squares_of(chosen) + rest == best

    width = widths.first_where(
      last => last <= left
        and layers[count - 1][left - last] is some(rest)
        and layers[count][left] == rest + u32(last * last)
    ) else panic("each entry comes from one in the layer before it")
    chosen.push(width)
    left -= width
  }

  chosen.sort_by(width => -width)
  chosen
}
