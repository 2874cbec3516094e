import ./corner { Corner, Fitting }
import ./inches
import ./item { Kind }
import ./samples { dead_corner, filled, kitchen_of, loose, put }

test "a filled room has no clashes, whatever fits its corners" {
  corner = Corner {
    base: each(Fitting.cabinet, Fitting.dead),
    upper: each(Fitting.cabinet, Fitting.dead),
  }

  var room = kitchen_of([144, 120, 144, 120], corner)
  room.change_wall(0, 144 * inch, corner)
  room = filled(room)
  expect clashes(room).is_empty()
}

test "a drawer hits a stove that stands out past the corner's filler" {
  var room = kitchen_of([120, 96], dead_corner)
  put(edit room.walls[0], [loose(:drawers, 75, 18)])
  put(edit room.walls[1], [loose(:stove, 27, 30)])
  [clash] = clashes(room) else panic("there should be one clash")
  expect room.item(clash.spot).kind == :drawers and clash.fault == :shortfall(inch)
  expect clash.blocker is :item(spot) and room.item(spot).kind == :stove

  _ = room.walls[0].push(clash.spot.at, :left, inch - 1)
  expect clashes(room).size == 1
  _ = room.walls[0].push(clash.spot.at, :left, 1)
  expect clashes(room).is_empty()
}

test "an upper door swings over a base cabinet" {
  var room = kitchen_of([120, 96])
  put(edit room.walls[0], [loose(:upper, 96, 24)])
  put(edit room.walls[1], [loose(:base, 0, 24)])
  expect clashes(room).is_empty()
}

test "an upper door only has to clear a stove's hood" {
  var room = kitchen_of([120, 96])
  put(edit room.walls[0], [loose(:upper, 76, 24)])
  put(edit room.walls[1], [loose(:stove, 27, 30)])
  expect clashes(room).is_empty()

  _ = room.walls[0].push(0, :right, inch)
  expect clashes(room).map(clash => (clash.spot.wall, clash.fault)) == [(0, :shortfall(inch))]
}

test "a narrow galley stops a dishwasher's door" {
  var room = kitchen_of([120, 50, 120])
  put(edit room.walls[0], [loose(:dishwasher, 30, 24)])
  expect clashes(room)
    == [Clash { spot: Spot { wall: 0, at: 0 }, blocker: :wall(2), fault: :shortfall(4 * inch) }]
}

fn inches_reached(kind: Kind, width: Int) -> Text { inches.plain(reach(loose(kind, 0, width))) }

test inches_reached {
  :drawers, 36      => "21"
  :base, 12         => "21"
  :base, 24         => "24"
  :base, 48         => "24"
  :sink, 24         => "24"
  :upper, 25        => "12 1/2"
  :pantry, 36       => "18"
  :stove, 30        => "22"
  :dishwasher, 24   => "27"
  :refrigerator, 36 => "36"
}

type Offset = Int where 0 <= it <= 60
type Depth = Int where 20 <= it <= 40

// This is worked out from the corner with a tape measure, and with no floor plan. `a` and `b` are
// how far each item is from the corner.
test "each corner of a room agrees with a tape measure" (
  a: Offset,
  b: Offset,
  depth: Depth,
  is_before: Bool,
) {
  for wall in 0..4 {
    var room = kitchen_of([200, 200, 200, 200])
    (own, other) = if is_before { (wall, (wall + 1) % 4) } else { ((wall + 1) % 4, wall) }
    put(edit room.walls[own], [loose(:drawers, if is_before { 200 - a - 18 } else { a }, 18)])
    stove = loose(:stove, if is_before { b } else { 200 - b - 30 }, 30)
    put(edit room.walls[other], [Item { ..stove, depth: depth * inch }])

    found = clashes(room).first_where(clash => clash.spot.wall == own)
    if a >= depth or b >= 26 + 21 {
      expect found is none
    } else {
      expect found.map(clash => clash.fault is :shortfall(_)) == (b >= 26)
    }
  }
}
