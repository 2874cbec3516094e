// The whole plan: a chain of walls, and the catalog that they're filled from.
import ./catalog { Catalog }
import ./corner { Corner }
import ./floor
import ./inches { Length, Width }
import ./item { Item }
import ./pushing { only_pushed }
import ./wall { Obstacle, Wall }

pub type Walls = List<Wall> where it.size > 0

pub data Kitchen { walls: Walls, catalog: Catalog }

// An item's wall, and its index there.
pub data Spot { wall: Size, at: Size }

pub data NoRoom { wall: Size, obstacle: Obstacle }

pub fn Kitchen.new(first_length: Width) -> Kitchen {
  Kitchen { walls: [Wall(first_length)], catalog: Catalog.standard() }
}

pub fn Kitchen.item(self, spot: Spot) -> Item { @walls[spot.wall].items[spot.at] }

// If the item is part of a corner's fitting, returns the wall that has that corner at its left end.
pub fn Kitchen.corner_of(self, lines: [floor.Line], spot: Spot) -> Size? {
  item = @item(spot)
  if not item.kind.is_corner_part() { return none }

  is_own =
    floor.left_neighbor(lines, spot.wall) is not none and @walls[spot.wall].corner.items().has(item)
  if is_own { spot.wall } else { (spot.wall + 1) % @walls.size }
}

// Each wall in `before` has had its items pushed at most, on the way to its place in `after`.
pub spec fn all_only_pushed(before: [Wall], after: [Wall]) -> Bool {
  before.size <= after.size
    and every at, wall in before { only_pushed(wall.items, after[at].items) }
}

// Each of these three leaves the kitchen as it was if it fails.
pub fn Kitchen.add_wall(edit self, length: Width, corner: Corner) {
  claim if fails { self == old self }
  claim if succeeds {
    @walls.size == (old @walls).size + 1 and @walls[@walls.size - 1].length == length
  }

  claim all_only_pushed(old @walls, @walls)

  @walls = with_corners((copy @walls) + [Wall(length, corner)])
}

pub fn Kitchen.change_wall(edit self, at: Size, length: Width, corner: Corner) {
  claim if fails { self == old self } else { @walls[at].length == length }
  claim @walls.size == (old @walls).size and all_only_pushed(old @walls, @walls)

  var walls = copy @walls
  walls[at].remove_corner_parts()
  walls[at].set_length(length) catch obstacle { fail NoRoom { wall: at, obstacle } }
  walls[at].corner = corner
  @walls = with_corners(walls)
}

pub fn Kitchen.remove_wall(edit self, at: Size) {
  require at < @walls.size and @walls.size > 1
  claim if fails { self == old self }
  claim if succeeds {
    @walls.size == (old @walls).size - 1 and all_only_pushed((old @walls).without(at), @walls)
  }

  @walls = with_corners(@walls[..at] + @walls[at + 1..])
}

// Returns the walls with the fittings of just those corners that exist now.
pub fn with_corners(take walls: List<Wall>) -> List<Wall> {
  claim if succeeds {
    result.size == (old walls).size and all_only_pushed(old walls, result)
  }

  claim if succeeds {
    every at, wall in result { wall.length == (old walls)[at].length }
  }

  for edit wall in walls { wall.remove_corner_parts() }

  lines = floor.lay_out(walls)
  for at in 0..walls.size {
    next = floor.right_neighbor(lines, at) else continue
    for part in walls[next].corner.items() {
      _ = walls[next].place(part) catch obstacle { fail NoRoom { wall: next, obstacle } }
      start = Length.of(walls[at].length - part.end())
        else fail NoRoom { wall: at, obstacle: :end_of_wall }
      _ = walls[at].place(Item { ..part, start }) catch obstacle {
        fail NoRoom { wall: at, obstacle }
      }
    }
  }

  walls
}
