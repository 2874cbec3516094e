// Closes random rooms, in each way that a room can be closed.
import random
import ./corner { Corner, Fitting }
import ./inches { inch }
import ./item { Item }
import ./kitchen { Kitchen, with_corners }
import ./rooms { random_item }
import ./samples { layout }
import ./wall { Wall }

type Closing = add_last | change_length | change_turn | remove_last | remove_first

// `walls` make a closed room. Returns empty walls that are one change short of that.
fn opened(take walls: List<Wall>, closing: Closing, at: Size) -> List<Wall> {
  match closing {
    :add_last => _ = walls.pop()
    :change_length => walls[at] = Wall(walls[at].length + inch, walls[at].corner)
    :change_turn => walls[3].corner.turn = :outside
    :remove_last => walls.push(Wall(50 * inch))
    :remove_first => walls.insert(0, Wall(50 * inch))
  }

  walls
}

fn closed(take room: Kitchen, walls: [Wall], closing: Closing, at: Size) -> Kitchen? {
  {
    match closing {
      :add_last => room.add_wall(walls[3].length, walls[3].corner)
      :change_length => room.change_wall(at, walls[at].length, room.walls[at].corner)
      :change_turn => room.change_wall(3, walls[3].length, walls[3].corner)
      :remove_last => room.remove_wall(4)
      :remove_first => room.remove_wall(0)
    }
  } catch _ {
    return none
  }

  room
}

// The first wall's corner turns outside, so that it has no fittings even if a wall comes before it.
fn random_rectangle(edit rng: random.Rng) -> List<Wall> {
  lengths = [40 + rng.below(80), 40 + rng.below(80)]
  List.filled_by(4, at => Wall(lengths[at % 2] * inch, Corner {
    turn: if at == 0 { :outside } else { :inside },
    base: Fitting.all[rng.below(3)],
    upper: Fitting.all[rng.below(3)],
  }))
}

fn summary(room: Kitchen) -> List<(Corner, Text)> {
  room.walls.map(wall => (wall.corner, layout(wall)))
}

test "a room closes as if the first wall's fittings were chosen afterward, base first" (seed: u64) {
  set_time_limit(120s)
  var rng = random.new(seed)
  for closing in Closing.all {
    (walls, at) = (random_rectangle(edit rng), rng.below(4))
    var room = Kitchen(inch)
    room.walls = with_corners(opened(walls, closing, at)) catch _ { continue }
    for edit wall in room.walls {
      for _ in 0..rng.below(4) {
        item = random_item(edit rng, wall.length / inch)
        _ = wall.place(Item { ..item, is_pinned: rng.below(3) == 0 }) catch _ { 0 }
      }
    }

    var forgetful = copy room
    forgetful.walls[if closing is :remove_first { 1 } else { 0 }].corner = Corner { turn: :outside }
    var expected = closed(forgetful, walls, closing, at)
    if edit expected is some(plan) {
      (length, remembered) = (walls[0].length, walls[0].corner)
      plan.change_wall(0, length, Corner {
        ..plan.walls[0].corner,
        base: remembered.base,
      }) catch _ {}

      plan.change_wall(0, length, Corner {
        ..plan.walls[0].corner,
        upper: remembered.upper,
      }) catch _ {}
    }

    expect closed(room, walls, closing, at).map(summary) == expected.map(summary)
  }
}
