part of alternatives

// There's a layer for each number of cabinets from 0, with each total up to `largest`.
spec fn are_layers(layers: [Layer], largest: Int, widths: [StockWidth]) -> Bool {
  layers.size > 0
    and every layer in layers { layer.size == largest + 1 }
    and every total, entry in layers[0] {
      if total == 0 { entry == 0 } else { entry is none }
    }
    and every count in 1..layers.size {
      misses_nothing(layers[count - 1], layers[count], widths)
        and leads_back(layers[count - 1], layers[count], widths)
    }
}

spec fn misses_nothing(layer: [u32?], next: [u32?], widths: [StockWidth]) -> Bool {
  next.size == layer.size and every total in 0..layer.size {
    every width in widths { has_tried(layer, next, total, width) }
  }
}

// Adding this width to this total gives nothing better than what `next` has.
spec fn has_tried(layer: [u32?], next: [u32?], total: Int, width: StockWidth) -> Bool {
  if 0 <= total < layer.size and total + width < next.size and layer[total] is some(rest) {
    next[total + width] is some(best) and best <= rest + width * width
  } else {
    true
  }
}

// Each entry of `next` is an entry of `layer` with one width added.
spec fn leads_back(layer: [u32?], next: [u32?], widths: [StockWidth]) -> Bool {
  next.size == layer.size and every total in 0..next.size {
    if next[total] is some(best) {
      any width in widths {
        width <= total and layer[total - width] is some(rest) and best == rest + width * width
      }
    }
  }
}

// No combination is more even than the entry for its number and its total.
proof fn is_covered(
  layers: [Layer],
  largest: Int,
  widths: [StockWidth],
  combination: [StockWidth],
) {
  require are_layers(layers, largest, widths) and is_from(combination, widths)
  require combination.size < layers.size and combination.sum() <= largest
  claim layers[combination.size][combination.sum()] is some(best)
    and best <= squares_of(combination)

  if combination.size > 0 {
    is_covered(layers, largest, widths, combination[..combination.size - 1])
  }
}
