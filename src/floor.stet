// Where the walls are, as seen from above. x grows to the right and y grows down. The first wall
// runs to the right from (0, 0), and the rest follow it clockwise around the room.
import ./wall { Wall }

pub data Point { x: Int, y: Int }

// A wall's rectangle has no thickness.
pub data Rect { left: Int, top: Int, right: Int, bottom: Int }

// Returns how far one of two rectangles has to move to clear the other. It's 0 if they only touch.
pub fn Rect.overlap(self, other: Rect) -> Int {
  across = min(@right - other.left, other.right - @left)
  down = min(@bottom - other.top, other.bottom - @top)
  max(min(across, down), 0)
}

pub fn Rect.touches(self, other: Rect) -> Bool {
  @left <= other.right and other.left <= @right and @top <= other.bottom and other.top <= @bottom
}

// Returns the smallest rectangle that holds both.
pub fn Rect.joined(self, other: Rect) -> Rect {
  Rect {
    left: min(@left, other.left),
    top: min(@top, other.top),
    right: max(@right, other.right),
    bottom: max(@bottom, other.bottom),
  }
}

pub table Heading | x: Int | y: Int {
  east            | 1      | 0
  south           | 0      | 1
  west            | -1     | 0
  north           | 0      | -1
}

fn Heading.turned(self, quarters: Int) -> Heading {
  Heading.all[(Int(self) + quarters).floor_mod(4)]
}

pub data Line { origin: Point, heading: Heading, length: Int }

// Returns the point that's so far along the wall, and so far out into the room.
pub fn Line.point(self, along: Int, out: Int) -> Point {
  inward = @heading.turned(1)
  Point {
    x: @origin.x + @heading.x * along + inward.x * out,
    y: @origin.y + @heading.y * along + inward.y * out,
  }
}

pub fn Line.rect(self, start: Int, end: Int, near: Int, far: Int) -> Rect {
  claim if start <= end and near <= far { is_in_front(result, self, start, end, near, far) }

  (a, b) = (@point(start, near), @point(end, far))
  Rect { left: min(a.x, b.x), top: min(a.y, b.y), right: max(a.x, b.x), bottom: max(a.y, b.y) }
}

// A rectangle as it's measured from a wall: along it, and out into the room.
pub data Extent { start: Int, end: Int, near: Int, far: Int }

pub fn Extent.length(self) -> Int { @end - @start }

pub fn Extent.depth(self) -> Int { @far - @near }

pub fn Line.extent(self, rect: Rect) -> Extent {
  claim is_in_front(rect, self, result.start, result.end, result.near, result.far)

  (left, right) = (rect.left - @origin.x, rect.right - @origin.x)
  (top, bottom) = (rect.top - @origin.y, rect.bottom - @origin.y)
  match @heading {
    :east => Extent { start: left, end: right, near: top, far: bottom }
    :south => Extent { start: top, end: bottom, near: -right, far: -left }
    :west => Extent { start: -right, end: -left, near: -bottom, far: -top }
    :north => Extent { start: -bottom, end: -top, near: left, far: right }
  }
}

pub fn Line.whole(self) -> Rect { @rect(0, @length, 0, 0) }

// Returns the part of `own`, which is measured from this wall, that `other` covers too. It's none
// if they only touch.
pub fn Line.shared_floor(self, own: Extent, other: Rect) -> Extent? {
  taken = @extent(other)
  (start, end) = (max(taken.start, own.start), min(taken.end, own.end))
  (near, far) = (max(taken.near, own.near), min(taken.far, own.far))
  if start < end and near < far { Extent { start, end, near, far } } else { none }
}

// `right` begins where `left` ends, and turns a quarter clockwise from it.
pub spec fn meet_inside(left: Line, right: Line) -> Bool {
  (x, y) = (right.origin.x - left.origin.x, right.origin.y - left.origin.y)
  match left.heading {
    :east => right.heading is :south and x == left.length and y == 0
    :south => right.heading is :west and x == 0 and y == left.length
    :west => right.heading is :north and x == -left.length and y == 0
    :north => right.heading is :east and x == 0 and y == -left.length
  }
}

// The rectangle is from `start` to `end` along the wall, and from `near` to `far` out from it.
pub spec fn is_in_front(rect: Rect, line: Line, start: Int, end: Int, near: Int, far: Int) -> Bool {
  (left, right) = (rect.left - line.origin.x, rect.right - line.origin.x)
  (top, bottom) = (rect.top - line.origin.y, rect.bottom - line.origin.y)
  match line.heading {
    :east => left == start and right == end and top == near and bottom == far
    :south => top == start and bottom == end and right == -near and left == -far
    :west => right == -start and left == -end and bottom == -near and top == -far
    :north => bottom == -start and top == -end and left == near and right == far
  }
}

pub fn lay_out(walls: [Wall]) -> List<Line> {
  claim result.size == walls.size
  claim every at, line in result { line.length == walls[at].length }
  claim every at in 1..walls.size {
    if walls[at].corner.turn is :inside { meet_inside(result[at - 1], result[at]) }
  }

  var lines = List<Line>()
  for wall in walls {
    lines.push(
      if lines.last() is some(previous) {
        heading = previous.heading.turned(if wall.corner.turn is :inside { 1 } else { -1 })
        Line { origin: previous.point(previous.length, 0), heading, length: wall.length }
      } else {
        Line { origin: Point { x: 0, y: 0 }, heading: :east, length: wall.length }
      }
    )
  }

  lines
}

// Returns whether the last wall ends where the first begins, at an inside or an outside corner.
pub fn is_closed(lines: [Line]) -> Bool {
  last = lines[lines.size - 1]
  last.point(last.length, 0) == lines[0].origin and last.heading is :north | :south
}

// Returns the wall that meets this one's right end at an inside corner. For the last wall that's
// the first, if the room is closed.
pub fn right_neighbor(lines: [Line], at: Size) -> Size? {
  next = (at + 1) % lines.size
  meets = lines[at].point(lines[at].length, 0) == lines[next].origin
  if meets and lines[next].heading == lines[at].heading.turned(1) { next } else { none }
}

pub fn left_neighbor(lines: [Line], at: Size) -> Size? {
  previous = (at - 1).floor_mod(lines.size)
  if right_neighbor(lines, previous) == at { previous } else { none }
}

// Which of a wall's ends are at an inside corner, fitted or not.
pub data InsideCorners { on_left: Bool, on_right: Bool }
