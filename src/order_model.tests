// Reads the printed order of random rooms back, and checks each line against what's drawn. The
// model follows NOTES.md and README.md an inch at a time, and uses none of run, floor, takeoff,
// countertops or cabinets.
import random
import ./checks
import ./inches { inch, show }
import ./item { Item, Kind, Role, Row, cabinet_rows }
import ./kitchen { Kitchen }
import ./order
import ./rooms {
  Patch, crowded_corner, half_inch, meets_next, plumbed_room, random_room, shared_squares,
  tall_patches, tiles,
}
import ./samples { section_lines, tops_title }
import ./wall { Wall }

fn inches_taken(wall: Wall, row: Row) -> List<Kind?> {
  var kinds = List.filled_by(wall.length / inch, _ => no_kind)
  for item in wall.items {
    if not item.is_in(row) { continue }
    for at in item.start / inch..item.end() / inch { kinds[at] = item.kind }
  }

  kinds
}

// Returns what's on each inch of a row. None is filler, whether it's drawn or left over, and bare
// wall is a gap. These rooms have no open space.
fn inches_of(wall: Wall, row: Row) -> List<Kind?> {
  drawn = inches_taken(wall, row)
  var kinds = drawn.map(kind => if kind?.role == :filler { no_kind } else { kind })
  for (start, end) in stretches(drawn, kind => kind is none) {
    with_neighbors = drawn[max(start - 1, 0)..min(end + 1, drawn.size)]
    if with_neighbors.any(kind => kind?.role is some(:cabinet | :appliance | :filler)) { continue }
    for at in start..end {
      kinds[at] = if row is :base { :base_gap } else { :upper_gap }
    }
  }

  kinds
}

const no_kind: Kind? = none

// Returns where each unbroken stretch of the inches that pass starts and ends.
fn stretches(kinds: [Kind?], passes: fn(Kind?) -> Bool) -> List<(Int, Int)> {
  var found = List<(Int, Int)>(), start = 0
  for at in 0..=kinds.size {
    if at < kinds.size and passes(kinds[at]) { continue }
    if at > start { found.push((start, at)) }
    start = at + 1
  }

  found
}

fn meets_previous(room: Kitchen, at: Size) -> Bool {
  meets_next(room, (at + room.walls.size - 1) % room.walls.size)
}

fn expected_cabinets(room: Kitchen) -> List<Text> {
  var halves = Map<Text, Int>()
  for wall in room.walls {
    for item in wall.items {
      halves.get_or_insert("{show(item.width)}  {item.kind.title}", 0) += match item.kind {
        :base | :drawers | :sink | :upper | :pantry => 2
        :base_corner | :upper_corner => 1
        else => 0
      }
    }
  }

  halves.retain((_, count) => count > 0)
  halves.map((name, count) => "{F64(count) / 2.0} x  {name}")
}

// Returns whether the next wall on this side runs along every inch of something that's so deep.
fn is_walled(room: Kitchen, at: Size, side: Str, depth: Int) -> Bool {
  (has_corner, next, end) = if side == "left" {
    (meets_previous(room, at), at + room.walls.size - 1, 0)
  } else {
    (meets_next(room, at), at + 1, room.walls[at].length / inch)
  }

  wall = next % room.walls.size
  along = Set.of(tiles(room, wall, 0, room.walls[wall].length / inch, 1, -1))
  has_corner and tiles(room, at, end - 1, end + 1, depth).all(tile => along.has(tile))
}

table covers(neighbor: Kind, kind: Kind) -> Bool {
  :pantry or :refrigerator               | :pantry          => true
  _                                      | :pantry          => false
  :base or :drawers or :sink or :pantry or :base_corner | _ => true
  :upper or :upper_corner or :base_void or :upper_void | _  => true
  :stove or :refrigerator or :dishwasher | :base or :drawers or :sink or :base_corner => true
  _                                      | _                => false
}

fn expected_panels(room: Kitchen, at: Size) -> List<Text> {
  var lines = List<Text>()
  for item in room.walls[at].items {
    if item.kind.role is not :cabinet and item.kind is not :dishwasher { continue }

    kinds = inches_of(room.walls[at], if item.is_in(:base) { :base } else { :upper })
    left = kinds[..item.start / inch].filter_map(kind => kind).last()
    right = kinds[item.end() / inch..].filter_map(kind => kind).first()
    depth = if item.is_in(:base) { 24 } else { 12 }
    for (side, position, neighbor) in [
      ("left", Int(item.start), left),
      ("right", item.end(), right),
    ] {
      is_covered =
        neighbor.map(kind => covers(kind, item.kind)) else is_walled(room, at, side, depth)
      if is_covered { continue }

      place = "wall {at + 1} at {show(position)}"
      lines.push("{item.kind.level.name} panel  {place}  {side} of the {item.kind.title}")
    }
  }

  lines
}

fn expected_fillers(room: Kitchen, at: Size) -> List<Text> {
  cabinet_rows.flat_map(row => {
    stretches(inches_of(room.walls[at], row), kind => kind is none).map(((start, end)) => {
      "{end - start}\"  {row.name} filler  wall {at + 1} at {start}\""
    })
  })
}

fn topped(kinds: [Kind?]) -> List<(Int, Int)> {
  covered = stretches(kinds, kind => {
    kind is none | some(:base | :drawers | :sink | :dishwasher | :base_corner | :base_void)
  })

  covered.filter(((start, end)) => kinds[start..end].any(kind => kind is not none))
}

// Returns what has a top within 25 1/2" of a corner, given a row that's listed from that corner.
fn topped_in_corner(kinds: [Kind?]) -> List<Kind?> {
  topped(kinds).flat_map(((start, end)) => copy kinds[min(start, 26)..min(end, 26)])
}

type ShortTop = neither | earlier | later

// Returns which top stops short of the corner at this wall's right end.
fn stops_short(room: Kitchen, at: Size) -> ShortTop {
  earlier = topped_in_corner(inches_of(room.walls[at], :base).reversed())
  later = topped_in_corner(inches_of(room.walls[(at + 1) % room.walls.size], :base))
  if not meets_next(room, at) or earlier.is_empty() or later.is_empty() { return :neither }
  if earlier.all(kind => kind is none) and later.any(kind => kind is not none) {
    :earlier
  } else {
    :later
  }
}

// Tries ever longer cuts from each end of a top, and takes the first that clears `other` and is all
// over leftover filler.
fn cut_back(room: Kitchen, top: Patch, other: Patch) -> Patch {
  drawn = inches_taken(room.walls[top.wall], :base)
  met = shared_squares(room, top, other).map(square => square.0)
  for cut in 0..=top.end - top.start by half_inch {
    for (kept, from) in [
      (Patch { ..top, start: top.start + cut }, top.start),
      (Patch { ..top, end: top.end - cut }, top.end - cut),
    ] {
      is_leftover =
        cut == 0 or drawn[from / inch..(from + cut).ceil_div(inch)].all(kind => kind is none)
      if is_leftover and not met.any(along => kept.start <= along < kept.end) { return kept }
    }
  }

  top
}

// Each top has its length too.
fn expected_tops(room: Kitchen, at: Size) -> List<(Text, Int)> {
  kinds = inches_of(room.walls[at], :base)
  is_butted = stops_short(room, (at + room.walls.size - 1) % room.walls.size) is :later
  earliest = if is_butted { 51 * inch / 2 } else { 0 }
  latest = room.walls[at].length - if stops_short(room, at) is :earlier { 51 * inch / 2 } else { 0 }

  var tops = List<(Text, Int)>()
  for (start, end) in topped(kinds) {
    var top = Patch {
      wall: at,
      start: max(start * inch, earliest),
      end: min(end * inch, latest),
      depth: 51 * half_inch,
    }

    for (_, other) in tall_patches(room) { top = cut_back(room, top, other) }

    (from, to) = (top.start, top.end)
    if from >= to { continue }

    sink = if kinds[from / inch..to.ceil_div(inch)].has(:sink) { "  with a sink" } else { "" }
    tops.push(
      ("{show(to - from)}  wall {at + 1}, from {show(from)} to {show(to)}{sink}", to - from)
    )
  }

  tops
}

// Walks out along each side of an item's 24" box, and returns the inches of it at which each pipe
// on the next wall stands in that box.
fn pipes_at_sides(room: Kitchen, at: Size, item: Item) -> List<(Str, Int, Int)> {
  (previous, next) = ((at + room.walls.size - 1) % room.walls.size, (at + 1) % room.walls.size)
  var found = List<(Str, Int, Int)>()
  for (side, wall, has_corner, corner) in [
    ("left", previous, meets_previous(room, at), room.walls[at].corner),
    ("right", next, meets_next(room, at), room.walls[next].corner),
  ] {
    if not has_corner or corner.base is not :nothing { continue }

    for pipe in room.walls[wall].items.filter(other => other.kind is :pipe) {
      taken = tiles(room, wall, pipe.start / inch, pipe.end() / inch, 1)
      met = List.filled_by(24, out => out).filter(out => {
        tiles(room, at, item.start / inch, item.end() / inch, out + 1, out)
          .any(tile => taken.has(tile))
      })

      if (met.first(), met.last()) is (some(from), some(to)) { found.push((side, from, to + 1)) }
    }
  }

  found
}

fn expected_cut_outs(room: Kitchen, at: Size) -> List<Text> {
  var lines = List<Text>()
  for item in room.walls[at].items {
    if item.kind is not :base | :drawers | :sink | :pantry | :base_corner { continue }

    for pipe in room.walls[at].items.filter(other => other.kind is :pipe) {
      behind = List
        .filled_by(item.width / inch, along => along)
        .filter(along => pipe.start <= item.start + along * inch < pipe.end())
      if (behind.first(), behind.last()) is (some(from), some(to)) {
        lines.push("wall {at + 1}  {item.label()}  {from}\" to {to + 1}\" from its left side")
      }
    }

    for (side, from, to) in pipes_at_sides(room, at, item) {
      lines.push(
        "wall {at + 1}  {item.label()}  in its {side} side, {from}\" to {to}\" from the back"
      )
    }
  }

  lines
}

fn expected_pipe_warnings(room: Kitchen, at: Size) -> List<Text> {
  has_pipes = room.walls.any(wall => wall.items.any(item => item.kind is :pipe))
  piped = inches_taken(room.walls[at], :pipes)
  var lines = List<Text>()
  for item in room.walls[at].items.filter(item => item.kind is :drawers | :dishwasher | :sink) {
    is_behind = piped[item.start / inch..item.end() / inch].has(:pipe)
    is_beside = not pipes_at_sides(room, at, item).is_empty()
    subject = "Wall {at + 1}: the {item.label()}"
    if item.kind is :sink {
      if has_pipes and not is_behind and not is_beside {
        lines.push("{subject} isn't in front of a pipe.")
      }
    } else {
      if is_behind { lines.push("{subject} has no room for the pipe behind it.") }
      if is_beside { lines.push("{subject} has no room for the pipe beside it.") }
    }
  }

  lines
}

fn expected_appliances(room: Kitchen, at: Size) -> List<Text> {
  room.walls[at].items
    .filter(item => item.kind is :stove | :refrigerator | :dishwasher)
    .map(item => "wall {at + 1}  {item.label()}  {show(item.depth)} deep")
}

fn expected_sums(room: Kitchen, at: Size) -> List<Text> {
  cabinet_rows.map(row => {
    roles = inches_of(room.walls[at], row).map(kind => kind?.role else :filler)
    terms =
      [Role.cabinet, :appliance, :filler, :gap].map(role => "{roles.count(each => each == role)}\"")
    "wall {at + 1} {row.name}  {terms.join(" + ")}  = {roles.size}\""
  })
}

fn on_each_wall<T: Copy>(room: Kitchen, lines_of: fn(Kitchen, Size) -> List<T>) -> List<T> {
  var lines = List<T>()
  for at in 0..room.walls.size { lines.append(lines_of(room, at)) }
  lines
}

test "the order lists what's drawn, with nothing missing and nothing twice" (seed: u64) {
  set_time_limit(120s)
  var rng = random.new(seed)
  for _ in 0..10 {
    room = random_room(edit rng, fills: true)

    // Many of these rooms have overlaps and get no order, but their parts are still worth checking.
    text = order.write(room) catch _ { order.parts(room) }
    expect section_lines(text, "Cabinets").sorted() == expected_cabinets(room).sorted()
    expect section_lines(text, "End panels").sorted()
      == on_each_wall(room, expected_panels).sorted()
    expect section_lines(text, "Filler strips").sorted()
      == on_each_wall(room, expected_fillers).sorted()
    expect section_lines(text, "Cut-outs for pipes").sorted()
      == on_each_wall(room, expected_cut_outs).sorted()
    expect section_lines(text, "Appliances, not part of this order").sorted()
      == on_each_wall(room, expected_appliances).sorted()
    expect section_lines(text, "Walls: cabinets + appliances + fillers + gaps").sorted()
      == on_each_wall(room, expected_sums).sorted()
    check_tops(room, text)
  }
}

fn check_tops(room: Kitchen, text: Str) {
  tops = on_each_wall(room, expected_tops)
  var top_lines = tops.map(top => copy top.0)
  if tops.size > 1 { top_lines.push("{show(tops.sum(top => top.1))}  in all") }
  expect section_lines(text, tops_title).sorted() == top_lines.sorted()
}

test "a top loses just the leftover filler that it has to, to clear something tall" (seed: u64) {
  set_time_limit(120s)
  var rng = random.new(seed)
  for _ in 0..10 {
    room = crowded_corner(edit rng)
    check_tops(room, order.parts(room))
  }
}

test "each pipe has its cut-outs and warnings, whichever wall it's on" (seed: u64) {
  set_time_limit(120s)
  var rng = random.new(seed)
  for _ in 0..10 {
    room = plumbed_room(edit rng)
    expect section_lines(order.parts(room), "Cut-outs for pipes").sorted()
      == on_each_wall(room, expected_cut_outs).sorted()

    messages = checks.problems(room).map(problem => problem.message)
    expect messages.filter(message => message.contains(" pipe")).sorted()
      == on_each_wall(room, expected_pipe_warnings).sorted()
  }
}
