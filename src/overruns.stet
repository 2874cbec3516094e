// Finds what the ordered countertops still run into: each other, or another wall's stove,
// refrigerator or pantry.
import ./countertops { Solid, claimed_depth, counter_depth, runs_into, shared_part, tall_solids }
import ./floor
import ./kitchen { Kitchen }
import ./takeoff { Span }

// `top` runs into `solid`, for so much of its own length and depth.
pub data Overrun { top: Span, solid: Solid, length: Int, depth: Int }

fn top_as_solid(lines: [floor.Line], top: Span) -> Solid {
  claim floor.is_in_front(result.body, lines[top.wall], top.start, top.end, 0, claimed_depth)
    or top.start > top.end

  body = lines[top.wall].rect(top.start, top.end, 0, counter_depth)
  Solid { wall: top.wall, thing: :countertop, body }
}

spec fn is_checked(found: [Overrun], top: Span, line: floor.Line, solid: Solid) -> Bool {
  not runs_into(top, line, solid)
    or any overrun in found { overrun.top == top and overrun.solid == solid }
}

// Returns what the tops run into, as they're ordered. Of two tops, the later runs into the earlier.
pub fn find_all(kitchen: Kitchen) -> List<Overrun> {
  spec layout = floor.lay_out(kitchen.walls)
  spec ordered = countertops.as_ordered(kitchen)

  // No two tops that overlap are missed, whichever walls they're on.
  claim every at, top in ordered {
    every earlier in 0..at {
      is_checked(result, top, layout[top.wall], top_as_solid(layout, ordered[earlier]))
    }
  }

  // Nor is a top that's in a stove, a refrigerator or a pantry.
  claim every top in ordered {
    every solid in tall_solids(kitchen, layout) { is_checked(result, top, layout[top.wall], solid) }
  }

  lines = floor.lay_out(kitchen.walls)
  tops = countertops.as_ordered(kitchen)
  talls = tall_solids(kitchen, lines)
  slabs = tops.map(top => top_as_solid(lines, top))
  var found = List<Overrun>()
  for at, top in tops {
    invariant every done in 0..at {
      every solid in talls { is_checked(found, tops[done], lines[tops[done].wall], solid) }
    }

    invariant every done in 0..at {
      every earlier in 0..done {
        is_checked(found, tops[done], lines[tops[done].wall], slabs[earlier])
      }
    }

    check_top(top, lines[top.wall], talls, edit found)
    check_top(top, lines[top.wall], slabs[..at], edit found)
  }

  found
}

fn check_top(top: Span, line: floor.Line, solids: [Solid], edit found: List<Overrun>) {
  claim every solid in solids { is_checked(found, top, line, solid) }
  claim every overrun in old found { found.has(overrun) }

  for solid in solids {
    shared = shared_part(top, line, solid) else continue
    found.push(Overrun { top, solid, length: shared.length(), depth: shared.depth() })
  }
}
