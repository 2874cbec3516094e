// Random rooms of any shape, and a floor of square-inch tiles for models to lay them out on. All of
// their lengths are whole inches.
import random
import ./corner { Corner, Fitting }
import ./filling
import ./inches { inch }
import ./item { Item, Kind, cabinet_rows }
import ./kitchen { Kitchen }
import ./run
import ./samples { kitchen_of, loose, put }
import ./wall { Wall }

// A tile is named by its middle, in half inches.
pub type Tile = (Int, Int)

// Returns the tiles in front of a wall, from `start` to `end` along it, and from `near` to `depth`
// out.
pub fn tiles(
  room: Kitchen,
  wall: Size,
  start: Int,
  end: Int,
  depth: Int,
  near: Int = 0,
) -> List<Tile> {
  var x = 0, y = 0, dx = 1, dy = 0
  for at in 0..wall {
    steps = 2 * room.walls[at].length / inch
    (x, y) = (x + dx * steps, y + dy * steps)
    (dx, dy) = if room.walls[at + 1].corner.turn is :inside { (-dy, dx) } else { (dy, -dx) }
  }

  var found = List<Tile>()
  for along in 2 * start + 1..2 * end by 2 {
    for out in 2 * near + 1..2 * depth by 2 {
      found.push((x + dx * along - dy * out, y + dy * along + dx * out))
    }
  }

  found
}

// Returns how far along a wall, and how far out from it, each point is, in half inches.
pub fn seen_from(room: Kitchen, wall: Size, points: [Tile]) -> List<Tile> {
  [first, next] = tiles(room, wall, 0, 2, 1) else panic("that's two tiles")
  (dx, dy) = ((next.0 - first.0) / 2, (next.1 - first.1) / 2)
  points.map(point => {
    (x, y) = (point.0 - first.0, point.1 - first.1)
    (1 + x * dx + y * dy, 1 - x * dy + y * dx)
  })
}

// The floor that something covers, in sixteenths. Unlike the rest here, it may end at a half inch.
pub data Patch { wall: Size, start: Int, end: Int, depth: Int }

pub const half_inch = inch / 2

// Returns each closed stove, refrigerator and pantry.
pub fn tall_patches(room: Kitchen) -> List<(Kind, Patch)> {
  var found = List<(Kind, Patch)>()
  for wall in 0..room.walls.size {
    for item in room.walls[wall].items {
      if item.kind is not :stove | :refrigerator | :pantry { continue }
      found.push((item.kind, Patch { wall, start: item.start, end: item.end(), depth: item.depth }))
    }
  }

  found
}

// Returns where each half-inch square that's in both begins, along `own`'s wall and out from it.
pub fn shared_squares(room: Kitchen, own: Patch, other: Patch) -> List<(Int, Int)> {
  doubled = Kitchen { ..room, walls: room.walls.map(wall => Wall(2 * wall.length, wall.corner)) }
  (start, end, depth) = (other.start / half_inch, other.end / half_inch, other.depth / half_inch)
  seen_from(doubled, own.wall, tiles(doubled, other.wall, start, end, depth))
    .map(((along, out)) => (along.floor_div(2) * half_inch, out.floor_div(2) * half_inch))
    .filter(((along, out)) => own.start <= along < own.end and 0 <= out < own.depth)
}

// Returns whether the wall at `left` meets the next one at an inside corner.
pub fn meets_next(room: Kitchen, left: Size) -> Bool {
  end = room.walls[left].length / inch
  tiles(room, left, end - 1, end, 2) == tiles(room, (left + 1) % room.walls.size, 0, 2, 1)
}

pub fn random_corner(edit rng: random.Rng) -> Corner {
  Corner {
    turn: if rng.below(4) == 0 { :outside } else { :inside },
    base: if rng.below(2) == 0 { :nothing } else { Fitting.all[rng.below(3)] },
    upper: if rng.below(2) == 0 { :nothing } else { Fitting.all[rng.below(3)] },
  }
}

// The walls are short, so that those across the room are within reach too.
fn random_walls(edit rng: random.Rng) -> Kitchen {
  var room = kitchen_of([36 + rng.below(40)])
  for _ in 0..1 + rng.below(5) {
    corner = random_corner(edit rng)
    length = if room.walls.size >= 2 and rng.below(2) == 0 {
      room.walls[room.walls.size - 2].length  // Equal opposite walls can close the room.
    } else {
      (20 + rng.below(56)) * inch
    }

    room.add_wall(length, corner) catch _ {}  // One whose corner doesn't fit is left out.
  }

  room
}

pub fn random_item(edit rng: random.Rng, wall_inches: Int) -> Item {
  kinds: List<Kind> = if rng.below(3) == 0 {
    [:doorway, :window]
  } else {
    Kind.all.filter(kind => not kind.is_corner_part())
  }

  width = 1 + rng.below(min(36, wall_inches))
  item = loose(kinds[rng.below(kinds.size)], rng.below(wall_inches - width + 1), width)
  if item.kind.role is :appliance {
    Item { ..item, depth: (1 + rng.below(60)) * inch }
  } else {
    item
  }
}

// A change that doesn't fit is left out.
fn remodel(edit room: Kitchen, edit rng: random.Rng) {
  at = rng.below(room.walls.size)
  match rng.below(4) {
    0 => room.change_wall(at, (20 + rng.below(100)) * inch, random_corner(edit rng)) catch _ {}
    1 if room.walls.size > 1 => room.remove_wall(at) catch _ {}
    // This fits the last corner of a closed room.
    else => room.change_wall(0, room.walls[0].length, random_corner(edit rng)) catch _ {}
  }
}

// None of it is left open, so that many of these rooms can be ordered.
pub fn random_room(edit rng: random.Rng, fills: Bool = false) -> Kitchen {
  var room = random_walls(edit rng)
  for edit wall in room.walls {
    for _ in 0..rng.below(5) {
      _ = wall.place(random_item(edit rng, wall.length / inch)) catch _ { 0 }
    }
  }

  if rng.below(2) == 0 { remodel(edit room, edit rng) }
  close_spaces(edit room, edit rng, fills)
  room
}

// Has many pipes, and something of any kind at or near each end of each wall.
pub fn plumbed_room(edit rng: random.Rng) -> Kitchen {
  var room = random_walls(edit rng)
  if rng.below(2) == 0 { remodel(edit room, edit rng) }

  kinds = Kind.all.filter(kind => not kind.is_corner_part()) + [:drawers, :sink, :dishwasher]
  for edit wall in room.walls {
    length = wall.length / inch
    var items = List.filled_by(rng.below(4), _ => loose(:pipe, rng.below(length), 1 + rng.below(6)))
    for is_left in [true, false] {
      (width, from_end) = (min(9 + rng.below(28), length - 1), rng.below(4) / 3)
      start = if is_left { from_end } else { length - from_end - width }
      items.push(loose(kinds[rng.below(kinds.size)], start, width))
    }

    for item in items {
      _ = wall.place(item) catch _ { 0 }
    }
  }

  close_spaces(edit room, edit rng)
  room
}

// One wall has two things near a corner, which are mostly tall. From that corner, the other wall
// has something of any kind, a narrow space and then a cabinet or a filler.
pub fn crowded_corner(edit rng: random.Rng) -> Kitchen {
  var room = kitchen_of([80, 80, 80, 80])
  (corner, near) = (rng.below(4), rng.below(2))
  talls: List<Kind> = [:stove, :refrigerator, :pantry, :dishwasher]
  firsts: List<Kind> = [:base_gap, :base_gap, :base_filler, :base]
  seconds: List<Kind> = [:base, :base, :base_filler, :base_gap]
  (from_corner, width, first, space) =
    (rng.below(27), 1 + rng.below(20), 18 + rng.below(16), rng.below(9))
  for (side, kind, offset, wide) in [
    (near, talls[rng.below(4)], from_corner, width),
    (near, talls[rng.below(4)], from_corner + width, 12),
    (1 - near, firsts[rng.below(4)], 0, first),
    (1 - near, seconds[rng.below(4)], first + space, 12),
  ] {
    var item = loose(kind, if side == 0 { 80 - offset - wide } else { offset }, wide)
    if kind.role is :appliance { item.depth = (first + rng.below(10)) * inch }
    put(edit room.walls[(corner + side) % 4], [item])
  }

  close_spaces(edit room, edit rng)
  room
}

// Declares each open space a gap. With `fills`, most are filled instead.
pub fn close_spaces(edit room: Kitchen, edit rng: random.Rng, fills: Bool = false) {
  corners = room.inside_corners()
  for at, edit wall in room.walls {
    for row in cabinet_rows {
      for space in run.pieces(wall, row, room.catalog).filter(piece => piece.content is :open) {
        if fills and rng.below(4) > 0 {
          filling.fill(edit wall, row, space, room.catalog, corners[at])
        } else {
          put(edit wall, [
            Item(if row is :upper { :upper_gap } else { :base_gap }, space.start, space.width),
          ])
        }
      }
    }
  }
}
