// Everything that's wrong with a plan, in the user's words.
import ./clearance { Blockage, Clash }
import ./floor
import ./inches { show }
import ./item { cabinet_rows }
import ./kitchen { Kitchen, Spot }
import ./overruns { Overrun }
import ./plumbing { has_pipe_behind, pipes_beside }
import ./run

// A plan with an error or an unfinished run gets no order. A warning is printed on the order.
pub type Severity = error | unfinished | warning

// `spot` is the item at fault, if there's one.
pub data Problem { severity: Severity, message: Text, spot: Spot? = none }

pub fn Problem.stops_order(self) -> Bool { @severity is not :warning }

// Returns errors first, then warnings, and then the runs that are still to be filled.
pub fn problems(kitchen: Kitchen) -> List<Problem> {
  // However many other problems there are, no blocked drawer, doorway or window goes unmentioned.
  claim every clash in clearance.clashes(kitchen) { result.has(describe(kitchen, clash)) }
  claim every blockage in clearance.blockages(kitchen) { result.has(warn_of(kitchen, blockage)) }

  // Nor does a countertop that runs into something.
  claim every overrun in overruns.find_all(kitchen) { result.has(warn_of_top(overrun)) }

  var found =
    crossed_walls(kitchen) + clearance.clashes(kitchen).map(clash => describe(kitchen, clash))
  found.sort_by(problem => Int(problem.severity))
  found.append(blockage_warnings(kitchen))
  found.append(overruns.find_all(kitchen).map(overrun => warn_of_top(overrun)))
  lines = floor.lay_out(kitchen.walls)
  for wall in 0..kitchen.walls.size {
    for at in 0..kitchen.walls[wall].items.size {
      check_item(kitchen, lines, Spot { wall, at }, edit found)
    }
  }

  found + open_runs(kitchen)
}

fn crossed_walls(kitchen: Kitchen) -> List<Problem> {
  lines = floor.lay_out(kitchen.walls)
  var found = List<Problem>()
  for second, line in lines {
    for first in 0..second - 1 {
      closes_room = first == 0 and second == lines.size - 1 and floor.is_closed(lines)
      if line.whole().touches(lines[first].whole()) and not closes_room {
        found.push(Problem {
          severity: :error,
          message: "Wall {second + 1} runs into wall {first + 1}.",
        })
      }
    }
  }

  found
}

pub fn describe(kitchen: Kitchen, clash: Clash) -> Problem {
  claim result.spot == clash.spot and result.stops_order() == (clash.fault is :overlap(_))

  blocker = match clash.blocker {
    :item(spot) => name_of(kitchen, spot)
    :leftover(wall, row) => "the {row.name} filler on wall {wall + 1}"
    :wall(wall) => "wall {wall + 1}"
  }

  (severity, complaint) = match clash.fault {
    :overlap(amount) => (Severity.error, "overlaps {blocker} by {show(amount)}")
    :shortfall(amount) => (Severity.warning, "can't open: it hits {blocker} by {show(amount)}")
  }

  about(kitchen, clash.spot, severity, complaint)
}

// Returns each wall's warnings from left to right, with a base cabinet's before the upper one's.
fn blockage_warnings(kitchen: Kitchen) -> List<Problem> {
  clearance.blockages(kitchen)
    .sorted_by(blockage => {
      item = kitchen.item(blockage.spot)
      (blockage.spot.wall, item.start, Int(item.kind))
    })
    .map(blockage => warn_of(kitchen, blockage))
}

pub fn warn_of(kitchen: Kitchen, blockage: Blockage) -> Problem {
  claim result.spot == blockage.spot and not result.stops_order()

  blocked = name_of(kitchen, blockage.blocked)
  about(kitchen, blockage.spot, :warning, "blocks {blocked} by {show(blockage.covered)}")
}

pub fn warn_of_top(overrun: Overrun) -> Problem {
  claim not result.stops_order()

  (top, solid) = (overrun.top, overrun.solid)
  name = match solid.thing {
    :countertop => "countertop"
    :item(kind) => kind.title
  }

  Problem {
    severity: :warning,
    message: "Wall {top.wall + 1}: the countertop at {show(top.start)} "
      + "runs into the {name} on wall {solid.wall + 1}, "
      + "for {show(overrun.length)} of its length and {show(overrun.depth)} of its depth.",
  }
}

fn check_item(kitchen: Kitchen, lines: [floor.Line], spot: Spot, edit found: List<Problem>) {
  item = kitchen.item(spot)
  if item.kind.stock_row() is some(row)
      and not kitchen.catalog.for_row(row).any(width => width == item.width) {
    found.push(about(kitchen, spot, :warning, "isn't a width in the catalog"))
  }

  if item.kind is not :drawers | :dishwasher | :sink { return }

  is_behind = has_pipe_behind(kitchen.walls[spot.wall], item)
  is_beside = not pipes_beside(kitchen, lines, spot.wall, item).is_empty()
  if item.kind is not :sink {
    if is_behind {
      found.push(about(kitchen, spot, :warning, "has no room for the pipe behind it"))
    }

    if is_beside {
      found.push(about(kitchen, spot, :warning, "has no room for the pipe beside it"))
    }
  } else if not is_behind and not is_beside and has_pipes(kitchen) {
    found.push(about(kitchen, spot, :warning, "isn't in front of a pipe"))
  }
}

// A plan with no pipes at all says nothing about the plumbing.
fn has_pipes(kitchen: Kitchen) -> Bool {
  kitchen.walls.any(wall => wall.items.any(item => item.kind is :pipe))
}

// Such as "the stove on wall 2".
fn name_of(kitchen: Kitchen, spot: Spot) -> Text {
  "the {kitchen.item(spot).kind.title} on wall {spot.wall + 1}"
}

fn about(kitchen: Kitchen, spot: Spot, severity: Severity, complaint: Str) -> Problem {
  Problem {
    severity,
    message: "Wall {spot.wall + 1}: the {kitchen.item(spot).label()} {complaint}.",
    spot,
  }
}

fn open_runs(kitchen: Kitchen) -> List<Problem> {
  claim every problem in result { problem.stops_order() }
  claim if result.is_empty() {
    every wall in kitchen.walls { run.adds_up(wall, kitchen.catalog) }
  }

  var found = List<Problem>()
  for at, wall in kitchen.walls {
    for row in cabinet_rows {
      open = run.tally(wall, row, kitchen.catalog).open
      if open != 0 {
        found.push(Problem {
          severity: :unfinished,
          message: "Wall {at + 1}: {show(open)} of the {row.title} is open.",
        })
      }
    }
  }

  found
}
