// The other ways to fill a gap, which have more cabinets than its first suggestion.
import ./catalog { StockWidth, suggest }
import ./inches { Length }

// For one number of cabinets, this has the smallest sum of squared widths that makes each total, or
// none if that many can't make it. The smallest sum has the most even widths.
type Layer = List<u32?>

// Returns the suggestion that follows one of `count` cabinets, widest first. A number of cabinets
// that would leave more filler than the first suggestion is skipped.
pub fn suggest_after(count: Size, gap: Length, widths: [StockWidth]) -> List<StockWidth> {
  first = suggest(gap, widths)
  if count < first.size { return first }

  split(first.sum(), widths, more_than: count) else first
}

// Returns the most even of the shortest combinations that have more than this many cabinets, and
// make exactly `total`.
fn split(total: Length, widths: [StockWidth], more_than: Size) -> List<StockWidth>? {
  var no_cabinets: Layer = List.filled(total + 1, none)
  no_cabinets[0] = 0

  most = total / (try widths.min())
  var layers: List<Layer> = [no_cabinets]
  for count in 1..most + 1 {
    layers.push(next_layer(layers[count - 1], widths))
    if count > more_than and layers[count][total] is not none {
      return read_back(layers, total, widths)
    }
  }

  none
}

// Returns the layer for one more cabinet.
fn next_layer(layer: Layer, widths: [StockWidth]) -> Layer {
  var next: Layer = List.filled(layer.size, none)
  for total, entry in layer {
    // With widths in whole inches, few totals can be made, so this skips most of the work.
    rest = entry else continue
    for width in widths {
      if total + width >= next.size { continue }

      squares = rest + u32(width * width)
      if next[total + width] is not some(known) or squares < known { next[total + width] = squares }
    }
  }

  next
}

// Returns the cabinets that make `total` in the last layer, widest first.
fn read_back(layers: [Layer], total: Length, widths: [StockWidth]) -> List<StockWidth> {
  var chosen = List<StockWidth>(), left: Int = total
  for count in reverse 1..layers.size {
    width = widths.first_where(
      last => last <= left
        and layers[count - 1][left - last] is some(rest)
        and layers[count][left] == rest + u32(last * last)
    ) else panic("each entry comes from one in the layer before it")
    chosen.push(width)
    left -= width
  }

  chosen.sort_by(width => -width)
  chosen
}
