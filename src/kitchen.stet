// The whole plan: a chain of walls, and the catalog that they're filled from.
import ./catalog { Catalog }
import ./corner { Corner }
import ./floor { InsideCorners }
import ./inches { Length, Width }
import ./item { Item }
import ./pushing { only_pushed }
import ./wall { Obstacle, Wall }

pub type Walls = List<Wall> where it.size > 0

pub data Kitchen { walls: Walls, catalog: Catalog }

// An item's wall, and its index there.
pub data Spot { wall: Size, at: Size }

pub data NoRoom { wall: Size, obstacle: Obstacle }

pub fn Kitchen.new(first_length: Width) -> Kitchen {
  Kitchen { walls: [Wall(first_length)], catalog: Catalog.standard() }
}

pub fn Kitchen.item(self, spot: Spot) -> Item { @walls[spot.wall].items[spot.at] }

// Returns the plan without its suggested cabinets.
pub fn Kitchen.mine(self) -> Kitchen {
  Kitchen { walls: @walls.map(wall => wall.mine()), catalog: @catalog }
}

// Returns where an item of mine is in `mine()`.
pub fn Kitchen.among_mine(self, spot: Spot) -> Spot {
  require spot.wall < @walls.size and spot.at < @walls[spot.wall].items.size
  claim @item(spot).is_suggested or @mine().walls[result.wall].items.get(result.at) == @item(spot)

  items = @walls[spot.wall].items
  prove items[..] == items[..spot.at] + items[spot.at..]
  proof filter_join(items[..spot.at], items[spot.at..], item => not item.is_suggested)
  Spot { ..spot, at: items[..spot.at].count(item => not item.is_suggested) }
}

// Returns the plan with this item, if any, made mine.
pub fn Kitchen.keeping(self, kept: Spot?) -> Kitchen {
  claim result.catalog == @catalog and result.walls.size == @walls.size
  claim every wall, was in @walls {
    items = result.walls[wall].items
    items.size == was.items.size and every at, item in was.items {
      items[at]
        == if kept == Spot { wall, at } { Item { ..item, is_suggested: false } } else { item }
    }
  }

  var plan = copy self
  if kept is some(spot) { plan.walls[spot.wall].set_suggested(spot.at, false) }
  plan
}

// Returns which ends of each wall are at an inside corner.
pub fn Kitchen.inside_corners(self) -> List<InsideCorners> {
  lines = floor.lay_out(@walls)
  List.filled_by(lines.size, at => InsideCorners {
    on_left: floor.left_neighbor(lines, at) is not none,
    on_right: floor.right_neighbor(lines, at) is not none,
  })
}

// If the item is part of a corner's fitting, returns the wall that has that corner at its left end.
pub fn Kitchen.corner_of(self, lines: [floor.Line], spot: Spot) -> Size? {
  item = @item(spot)
  if not item.kind.is_corner_part() { return none }

  is_own =
    floor.left_neighbor(lines, spot.wall) is not none and @walls[spot.wall].corner.items().has(item)
  if is_own { spot.wall } else { (spot.wall + 1) % @walls.size }
}

// Each wall in `before` has had its items pushed at most, on the way to its place in `after`.
pub spec fn all_only_pushed(before: [Wall], after: [Wall]) -> Bool {
  before.size <= after.size
    and every at, wall in before { only_pushed(wall.items, after[at].items) }
}

// Each of these three leaves the kitchen as it was if it fails.
pub fn Kitchen.add_wall(edit self, length: Width, corner: Corner) {
  claim if fails { self == old self }
  claim if succeeds {
    @walls.size == (old @walls).size + 1 and @walls[@walls.size - 1].length == length
  }

  claim all_only_pushed(old @walls, @walls)

  @walls = @refitted((copy @walls) + [Wall(length, corner)])
}

pub fn Kitchen.change_wall(edit self, at: Size, length: Width, corner: Corner) {
  claim if fails { self == old self } else { @walls[at].length == length }
  claim @walls.size == (old @walls).size and all_only_pushed(old @walls, @walls)

  var walls = copy @walls
  walls[at].remove_corner_parts()
  walls[at].set_length(length) catch obstacle { fail NoRoom { wall: at, obstacle } }
  walls[at].corner = corner
  @walls = @refitted(walls)
}

pub fn Kitchen.remove_wall(edit self, at: Size) {
  require at < @walls.size and @walls.size > 1
  claim if fails { self == old self }
  claim if succeeds {
    @walls.size == (old @walls).size - 1 and all_only_pushed((old @walls).without(at), @walls)
  }

  @walls = @refitted(@walls[..at] + @walls[at + 1..])
}

// Until the last wall meets the first at an inside corner, that corner's fittings are only
// remembered, and no dialog shows them.
pub fn Kitchen.has_closing_corner(self) -> Bool {
  floor.left_neighbor(floor.lay_out(@walls), 0) is not none
}

// Fits the corners of `walls`, which are to replace this kitchen's. If they close the room, a
// fitting that the first wall remembers is given up if it has no room. The base row comes first.
fn Kitchen.refitted(self, take walls: List<Wall>) -> List<Wall> {
  require walls.size > 0
  claim if succeeds {
    result.size == (old walls).size and all_only_pushed(old walls, result)
  }

  claim if succeeds {
    every at, wall in result { wall.length == (old walls)[at].length }
  }

  // A fitting that the user could see is never given up.
  claim if succeeds {
    every at, wall in result {
      wall.corner == (old walls)[at].corner or (at == 0 and not @has_closing_corner())
    }
  }

  if @has_closing_corner() { return with_corners(walls) }

  both = walls[0].corner
  for corner in [both, Corner { ..both, upper: :nothing }, Corner { ..both, base: :nothing }] {
    walls[0].corner = corner
    return with_corners(copy walls) catch _ { continue }
  }

  walls[0].corner = Corner { turn: both.turn }
  with_corners(walls)
}

// Returns the walls with the fittings of just those corners that exist now.
pub fn with_corners(take walls: List<Wall>) -> List<Wall> {
  claim if succeeds {
    result.size == (old walls).size and all_only_pushed(old walls, result)
  }

  claim if succeeds {
    every at, wall in result {
      wall.length == (old walls)[at].length and wall.corner == (old walls)[at].corner
    }
  }

  for edit wall in walls { wall.remove_corner_parts() }

  lines = floor.lay_out(walls)
  for at in 0..walls.size {
    next = floor.right_neighbor(lines, at) else continue
    for part in walls[next].corner.items() {
      _ = walls[next].place(part) catch obstacle { fail NoRoom { wall: next, obstacle } }
      start = Length.of(walls[at].length - part.end())
        else fail NoRoom { wall: at, obstacle: :end_of_wall }
      _ = walls[at].place(Item { ..part, start }) catch obstacle {
        fail NoRoom { wall: at, obstacle }
      }
    }
  }

  walls
}
