part of clearance

spec fn has_footprints(
  footprints: [Footprint],
  line: floor.Line,
  wall: Int,
  items: [Item],
) -> Bool {
  every at, item in items {
    item.depth == 0 or any footprint in footprints { is_footprint(footprint, line, wall, at, item) }
  }
}

spec fn is_footprint(
  footprint: Footprint,
  line: floor.Line,
  wall: Int,
  at: Int,
  item: Item,
) -> Bool {
  footprint.spot.wall == wall
    and footprint.spot.at == at
    and footprint.item == item
    and (item.kind.is_corner_part() or footprint.corner is none)
    and is_in_front(footprint.body, line, item.start, item.end(), 0, item.depth)
    and is_in_front(
      footprint.swing,
      line,
      item.start,
      item.end(),
      item.depth,
      item.depth + reach(item),
    )
}

// `other` stands on floor that `own` needs. This only covers a drawer and something in the base
// row.
spec fn is_in_the_way(own: Footprint, needed: Rect, other: Footprint) -> Bool {
  (a, b) = (needed, other.body)
  own.item.kind is :base | :drawers
    and own.corner is none
    and other.item.is_in(:base)
    and own.spot.wall != other.spot.wall
    and a.left < a.right
    and a.top < a.bottom
    and a.left < b.right
    and b.left < a.right
    and a.top < b.bottom
    and b.top < a.bottom
}

spec fn is_ever_in_the_way(own: Footprint, other: Footprint) -> Bool {
  is_in_the_way(own, own.body, other) or is_in_the_way(own, own.swing, other)
}

proof fn corner_is_checked(
  found: [Clash],
  kitchen: Kitchen,
  lines: [floor.Line],
  footprints: [Footprint],
  left: Size,
  right: Size,
) {
  require lines.size == kitchen.walls.size and left < lines.size and right < lines.size
  require meet_inside(lines[left], lines[right])
    and lines[left].length == kitchen.walls[left].length
  require has_footprints(footprints, lines[left], left, kitchen.walls[left].items)
  require has_footprints(footprints, lines[right], right, kitchen.walls[right].items)
  require every own in footprints {
    every other in footprints {
      if is_ever_in_the_way(own, other) { has_clash(found, own.spot) }
    }
  }

  claim has_corner_clashes(found, kitchen, left, right)
}
