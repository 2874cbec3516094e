// Keeps a plan in a JSON file. Lengths in it are in sixteenths of an inch.
import io
import json { Json }
import ./catalog { Catalog }
import ./corner { Corner }
import ./inches { Width }
import ./item { Item }
import ./kitchen { Kitchen }
import ./wall { Wall }

// A corner's parts aren't saved, since they follow from `corner`.
data SavedWall { length: Width, corner: Corner, items: List<Item> }
data SavedPlan { catalog: Catalog, walls: List<SavedWall> } where walls.size > 0, "it has no walls"

SavedPlan is Json { is_saved = true }

pub data Damaged { reason: Text }

// Another program has written to the file since this one last did.
pub data ChangedElsewhere {}

pub fn encode(plan: Kitchen) -> Text {
  walls = plan.walls.map(wall => SavedWall {
    length: wall.length,
    corner: wall.corner,
    items: own_items(wall),
  })

  json.encode(SavedPlan { catalog: plan.catalog, walls }) + "\n"
}

fn own_items(wall: Wall) -> List<Item> {
  left_to_right(wall.items.filter(item => not item.kind.is_corner_part()))
}

fn left_to_right(items: [Item]) -> List<Item> {
  items.sorted_by(item => (item.start, Int(item.kind)))
}

pub fn decode(contents: [u8]) -> Kitchen {
  saved = json.decode_saved<SavedPlan>(contents) catch e { fail Damaged { reason: "{e}" } }
  var walls = List<Wall>()
  for at, saved_wall in saved.walls {
    var wall = Wall(saved_wall.length, saved_wall.corner)
    for item in saved_wall.items {
      // The checks would take it for empty space.
      if item.depth == 0 and item.kind.depth > 0 {
        fail Damaged { reason: "the {item.label()} on wall {at + 1} has no depth" }
      }

      _ = wall.place(item) catch _ { fail overfull(at) }
    }

    walls.push(wall)
  }

  walls = kitchen.with_corners(walls) catch e { fail overfull(e.wall) }

  // Placing an item pushes its neighbors, which would quietly change a plan whose items overlap.
  for at, saved_wall in saved.walls {
    if own_items(walls[at]) != left_to_right(saved_wall.items) { fail overfull(at) }
  }

  Kitchen { walls, catalog: saved.catalog }
}

fn overfull(wall: Size) -> Damaged {
  Damaged { reason: "the items on wall {wall + 1} don't fit as they're given" }
}

// `own_contents` is what the file may hold if no other program has changed it. That's what was last
// read or saved, or what a save has tried to write since, for one that fails may still have
// written.
pub type PlanFile { path: Path, own_contents: List<List<u8>> }

// Returns the file, and its plan if it exists.
pub fn open(path: Path) -> (PlanFile, Kitchen?) {
  contents = io.read(path) catch io.Error { reason: :missing, .. } {
    return (PlanFile { path, own_contents: [] }, none)
  }

  plan = decode(contents)
  (PlanFile { path, own_contents: [contents] }, plan)
}

pub fn PlanFile.save(edit self, plan: Kitchen) { @write(encode(plan).into_bytes()) }

// Makes sure that the file still holds what was last read or saved, and writes that again if the
// file has gone. Otherwise this only reads, so a plan can be viewed in a read-only folder.
pub fn PlanFile.keep_saved(edit self) {
  saved = @own_contents.last() else return
  found = io.stat(@path) else return @write(saved)

  // The size comes first, since reading a pipe or a huge file would hold up the screen.
  if found.size != saved.size or io.read(@path) != saved { fail ChangedElsewhere {} }
}

fn PlanFile.write(edit self, take encoded: List<u8>) {
  io.update(@path, wait: 2s, found => {
    if found is some(bytes) and not @own_contents.any(own => own == bytes) and bytes != encoded {
      fail ChangedElsewhere {}
    }

    @own_contents.push_unique(encoded)
    copy encoded
  })

  @own_contents = [encoded]
}

pub ChangedElsewhere is Shown {
  fn text(self) -> LogLine { "another program has changed the file" }
}
