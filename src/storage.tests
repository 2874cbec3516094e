import random
import system { FakeDisk }
import ./app { App }
import ./forms { ItemForm }
import ./inches { longest }
import ./item { Kind }
import ./kitchen { Spot }
import ./rooms { random_room }
import ./samples { filled, kitchen_of, l_shape, layout, loose, pinned, put }

with Fs, Disk, FileInfo, FileControl = FakeDisk.new()

test "a plan reads back with its corners, pins and catalog" {
  var room = filled(l_shape())
  room.catalog.upper = [200, 300]
  again = decode(encode(room))
  expect again.catalog == room.catalog and again.walls.size == 2
  for at, wall in room.walls {
    expect layout(again.walls[at]) == layout(wall) and again.walls[at].corner == wall.corner
    expect wall.items.all(item => again.walls[at].items.has(item))
  }
}

type Place = Int where 0 <= it <= 100
type SomeWidth = Int where 1 <= it <= 40

test "any plan that can be drawn reads back" (
  corner: Corner,
  items: List<(Bool, Kind, Place, SomeWidth)>,
) {
  var room = kitchen_of([120, 100], corner)
  for (is_first, kind, start, width) in items {
    if kind.is_corner_part() { continue }
    _ = room.walls[if is_first { 0 } else { 1 }].place(loose(kind, start, width)) catch _ { 0 }
  }

  expect decode(encode(room)).walls.map(wall => layout(wall))
    == room.walls.map(wall => layout(wall))
}

test "any room reads back with every item's size, depth and pin, and whose it is" (seed: u64) {
  var rng = random.new(seed)
  var room = random_room(edit rng, fills: true)
  for edit wall in room.walls {
    for at in 0..wall.items.size {
      if not wall.items[at].kind.is_fixed and rng.below(2) == 0 { wall.set_pinned(at, true) }
    }
  }

  again = decode(encode(room))
  expect again.walls.map(wall => (wall.length, wall.corner, left_to_right(wall.items)))
    == room.walls.map(wall => (wall.length, wall.corner, left_to_right(wall.items)))
}

test "a file that breaks a rule is refused, and not mended" {
  var room = kitchen_of([96])
  put(edit room.walls[0], [loose(:base, 10, 20), loose(:base, 30, 20)])
  (from, to) = each(
    (`"start":480`, `"start":400`),
    (`"start":480`, `"start":160`),
    (`"length":1536`, `"length":700`),
    (`"length":1536`, `"length":99999999`),
    (`"kind":"base"`, `"kind":"base_corner"`),
    (`"walls"`, `"newer":1,"walls"`),
    (`[144,`, `[0,`),
  )
  expect encode(room).contains(from)
  expect decode(encode(room).replace(from, to)) fails Damaged { .. }
}

test "a closed room whose last corner has no room is refused, and not mended" {
  var room = kitchen_of([96, 96, 96, 96])
  put(edit room.walls[0], [loose(:doorway, 2, 32)])
  room.walls[0].corner.base = :cabinet
  expect decode(encode(room)) fails Damaged { .. }
}

test "a file in which anything but an unpinned base or upper cabinet is suggested is refused" {
  var room = kitchen_of([96])
  put(edit room.walls[0], [
    each(loose(:stove, 10, 30), loose(:window, 10, 30), pinned(:base, 10, 30)),
  ])
  contents = encode(room).replace(`"is_suggested":false`, `"is_suggested":true`)
  expect decode(contents) fails Damaged { .. }
}

test "a file whose stove has no depth is refused" {
  var room = kitchen_of([96])
  put(edit room.walls[0], [loose(:stove, 10, 30)])
  expect decode(encode(room).replace(`"depth":448`, `"depth":0`)) fails Damaged {
    reason: `the 30" stove at 10" on wall 1 has no depth`,
  }
}

test "whatever depths a file has, if it's read, a blocked drawer is found and can be edited" {
  kind = each(Kind.all.filter(kind => kind.level.in_base and kind.depth > 0 and not kind.is_fixed))
  depths = [0, 1, 400, longest]
  var room = kitchen_of([96, 96])
  put(edit room.walls[0], [Item { ..loose(:drawers, 72, 24), depth: each(depths) }])
  put(edit room.walls[1], [Item { ..loose(kind, 0, 96), depth: each(depths) }])
  var app = App(decode(encode(room)) catch _ {
    expect room.walls.any(wall => wall.items[0].depth == 0)
    return
  })

  expect app.problems.value.any(problem => problem.spot == Spot { wall: 0, at: 0 })
  app.select_wall(:right)
  ItemForm.changing(app).submit(edit app)
  expect app.plan.value == room
}

test "a second copy of the program doesn't overwrite the first one's work" {
  run_as_written()
  var first = open("plan.json").0, second = open("plan.json").0
  first.save(kitchen_of([50]))
  first.save(kitchen_of([60]))
  expect second.save(kitchen_of([70])) fails ChangedElsewhere {}
  expect open("plan.json").1 == kitchen_of([60])
}

// Any save but the first may fail, even after it has replaced the file.
fn file_after_disk_faults() -> PlanFile {
  var file = open("plan.json").0
  file.save(kitchen_of([50]))
  simulate(() => {
    file.save(kitchen_of([60])) catch _ {}
    file.save(kitchen_of([70])) catch _ {}
  })

  file
}

test "once the disk works again, a later plan is saved" {
  run_as_written()
  var file = file_after_disk_faults()
  file.save(kitchen_of([80]))
  expect open("plan.json").1 == kitchen_of([80])
}

test "a save that has failed gives no right to overwrite another copy's work" {
  run_as_written()
  var first = file_after_disk_faults(), second = open("plan.json").0
  second.save(kitchen_of([90]))
  expect first.save(kitchen_of([80])) fails ChangedElsewhere {}

  // Nor does a save that was refused, or one from before the last that succeeded.
  second.save(kitchen_of([80]))
  expect first.save(kitchen_of([85])) fails ChangedElsewhere {}
  Fs.files["plan.json"] = encode(kitchen_of([90])).into_bytes()
  expect second.save(kitchen_of([95])) fails ChangedElsewhere {}
  expect open("plan.json").1 == kitchen_of([90])
}
