// Finds the pipes that are behind an item, or against its side.
import ./floor
import ./item { Item, box_depth }
import ./kitchen { Kitchen }
import ./wall { Direction, Wall }

// The part of a pipe on the next wall that's against this `side` of an item, measured from its
// back.
pub data SidePipe { side: Direction, from: Int, to: Int }

pub fn has_pipe_behind(wall: Wall, item: Item) -> Bool {
  wall.items.any(other => other.kind is :pipe and other.lines_up_with(item))
}

// `item` is on the wall at `at`. A corner's base fitting stands on both walls, so at such a corner
// a pipe is behind that, and beside nothing.
pub fn pipes_beside(kitchen: Kitchen, lines: [floor.Line], at: Size, item: Item) -> List<SidePipe> {
  var found = List<SidePipe>()
  if not item.is_in(:base) { return found }

  if item.start == 0
      and floor.left_neighbor(lines, at) is some(left)
      and kitchen.walls[at].corner.base is :nothing {
    found.append(pipes_near_corner(kitchen.walls[left], :left))
  }

  if item.end() == kitchen.walls[at].length
      and floor.right_neighbor(lines, at) is some(right)
      and kitchen.walls[right].corner.base is :nothing {
    found.append(pipes_near_corner(kitchen.walls[right], :right))
  }

  found
}

// `wall` is on this `side` of the item, so one on its left has the corner at its right end.
fn pipes_near_corner(wall: Wall, side: Direction) -> List<SidePipe> {
  wall.items.filter(item => item.kind is :pipe).filter_map(pipe => {
    from: Int = if side is :left { wall.length - pipe.end() } else { pipe.start }
    to = min(from + pipe.width, box_depth(:base))
    if from < to { SidePipe { side, from, to } } else { none }
  })
}
