// Counts the cabinets that are to be ordered.
import ./floor
import ./item { Item, Kind }
import ./kitchen { Kitchen }
import ./wall { Wall }

// A cabinet's kind and width.
pub type Model = (Kind, Int)

spec fn is_ordered_by_width(kind: Kind) -> Bool {
  kind is :base | :drawers | :sink | :upper | :pantry
}

spec fn count_of_model(items: [Item], model: Model) -> Int {
  items.count(item => item.kind == model.0 and item.width == model.1)
}

spec fn count_drawn(walls: [Wall], model: Model) -> Int {
  walls.sum(wall => count_of_model(wall.items, model))
}

// Returns how many of each cabinet to order, by kind and then by width.
pub fn quantities(kitchen: Kitchen) -> List<(Model, Int)> {
  // No cabinet that's drawn is missing.
  claim every model: Model {
    if is_ordered_by_width(model.0) and count_drawn(kitchen.walls, model) > 0 {
      result.any(line => line.0 == model)
    }
  }

  // Each line is for a cabinet, and asks for as many as are drawn.
  claim every (model, count) in result {
    count > 0
      and (model.0 is :base_corner | :upper_corner
        or (is_ordered_by_width(model.0) and count == count_drawn(kitchen.walls, model)))
  }

  // None is on two lines.
  claim every j in 0..result.size {
    every i in 0..j { result[i].0 != result[j].0 }
  }

  counts = count_cabinets(kitchen)
  counts.keys()
    .sorted_by(((kind, width)) => (Int(kind), width))
    .map(model => (model, counts[model]))
}

fn count_cabinets(kitchen: Kitchen) -> Map<Model, Int> {
  claim has_only_cabinets(result)
  claim every model: Model {
    if is_ordered_by_width(model.0) {
      (result.get(model) else 0) == count_drawn(kitchen.walls, model)
    }
  }

  lines = floor.lay_out(kitchen.walls)
  var counts = Map<Model, Int>()
  for at, wall in kitchen.walls {
    invariant every model: Model {
      if is_ordered_by_width(model.0) {
        (counts.get(model) else 0) == count_drawn(kitchen.walls[..at], model)
      }
    }

    for done, item in wall.items {
      invariant every model: Model {
        if is_ordered_by_width(model.0) {
          (counts.get(model) else 0)
            == count_drawn(kitchen.walls[..at], model) + count_of_model(wall.items[..done], model)
        }
      }

      if item.kind.stock_row() is not none { counts.get_or_insert((item.kind, item.width), 0) += 1 }
    }

    // A corner cabinet stands on two walls, so it's counted by its corner.
    if floor.left_neighbor(lines, at) is none { continue }
    for part in wall.corner.items() {
      invariant every model: Model {
        if is_ordered_by_width(model.0) {
          (counts.get(model) else 0) == count_drawn(kitchen.walls[..at + 1], model)
        }
      }

      if part.kind.role is :cabinet { counts.get_or_insert((part.kind, part.width), 0) += 1 }
    }
  }

  counts
}

spec fn has_only_cabinets(counts: Map<Model, Int>) -> Bool {
  every model, count in counts {
    count > 0 and (is_ordered_by_width(model.0) or model.0 is :base_corner | :upper_corner)
  }
}
