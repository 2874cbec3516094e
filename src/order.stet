// The printed order.
import unicode
import ./cabinets
import ./checks { Problem }
import ./clearance
import ./countertops
import ./floor
import ./inches { show }
import ./item { cabinet_rows }
import ./kitchen { Kitchen }
import ./overruns
import ./plumbing
import ./run
import ./takeoff

pub data NotReady { reasons: List<Text> }

// Returns the order as text, unless the plan is unfinished or can't be built.
pub fn write(kitchen: Kitchen) -> Text {
  // An order is only given when each run adds up to its wall, with nothing left open.
  claim if succeeds {
    every wall in kitchen.walls { run.adds_up(wall, kitchen.catalog) }
  }

  claim fails == checks.problems(kitchen).any(problem => problem.severity is not :warning)

  // It's never given without its warnings, nor if items on different walls overlap.
  claim if succeeds {
    every problem in checks.problems(kitchen) { result.contains(problem.message) }
  }

  claim if succeeds {
    every clash in clearance.clashes(kitchen) {
      clash.fault is :shortfall(_) and result.contains(checks.describe(kitchen, clash).message)
    }
  }

  claim if succeeds {
    every blockage in clearance.blockages(kitchen) {
      result.contains(checks.warn_of(kitchen, blockage).message)
    }
  }

  claim if succeeds {
    every overrun in overruns.find_all(kitchen) {
      result.contains(checks.warn_of_top(overrun).message)
    }
  }

  problems = checks.problems(kitchen)
  reasons = problems.filter(problem => problem.stops_order()).map(problem => problem.message)
  if not reasons.is_empty() { fail NotReady { reasons } }

  heading(problems) + parts(kitchen)
}

// This doesn't go through `section`, since nothing is proved of how a table is laid out.
fn heading(warnings: [Problem]) -> Text {
  claim every warning in warnings { result.contains(warning.message) }

  var text = "KITCHEN ORDER\n"
  if not warnings.is_empty() { text.add("\nWarnings\n") }
  for warning in warnings { text.add("  {warning.message}\n") }

  text
}

// Returns all of the order that follows its warnings.
pub fn parts(kitchen: Kitchen) -> Text {
  [
    section("Cabinets", cabinet_lines(kitchen)),
    section("End panels", panel_lines(kitchen)),
    section("Filler strips", filler_lines(kitchen)),
    section("Countertops, {show(countertops.counter_depth)} deep", countertop_lines(kitchen)),
    section("Cut-outs for pipes", cut_out_lines(kitchen)),
    section("Appliances, not part of this order", appliance_lines(kitchen)),
    section("Walls: cabinets + appliances + fillers + gaps", sum_lines(kitchen)),
  ].join("")
}

type Lines = List<List<Text>>

fn section(title: Str, lines: Lines) -> Text {
  if lines.is_empty() { return "" }
  body = unicode.format_table(lines, []).lines().map(line => "  {line}\n").join("")
  "\n{title}\n{body}"
}

fn cabinet_lines(kitchen: Kitchen) -> Lines {
  cabinets.quantities(kitchen)
    .map((((kind, width), count)) => ["{count} x", show(width), "{kind.title}"])
}

fn panel_lines(kitchen: Kitchen) -> Lines {
  takeoff.panels(kitchen).map(panel => [
    "{panel.kind.level.name} panel",
    "wall {panel.wall + 1} at {show(panel.position)}",
    "{panel.side.name} of the {panel.kind.title}",
  ])
}

fn filler_lines(kitchen: Kitchen) -> Lines {
  takeoff.filler_strips(kitchen).map(strip => [
    show(strip.length()),
    "{strip.row.name} filler",
    "wall {strip.wall + 1} at {show(strip.start)}",
  ])
}

fn countertop_lines(kitchen: Kitchen) -> Lines {
  tops = countertops.as_ordered(kitchen)
  var lines: Lines = tops.map(top => {
    has_sink = kitchen.walls[top.wall].items.any(
      item => item.kind is :sink and top.start < item.end() and item.start < top.end
    )
    [
      show(top.length()),
      "wall {top.wall + 1}, from {show(top.start)} to {show(top.end)}",
      if has_sink { "with a sink" } else { "" },
    ]
  })

  if tops.size > 1 { lines.push([show(tops.sum(top => top.length())), "in all"]) }
  lines
}

fn cut_out_lines(kitchen: Kitchen) -> Lines {
  layout = floor.lay_out(kitchen.walls)
  var lines = Lines()
  for at, wall in kitchen.walls {
    for pipe in wall.items.filter(item => item.kind is :pipe) {
      for item in wall.items {
        if item.kind.role is :cabinet and item.is_in(:base) and item.lines_up_with(pipe) {
          from = max(pipe.start, item.start) - item.start
          to = min(pipe.end(), item.end()) - item.start
          lines.push([
            "wall {at + 1}",
            item.label(),
            "{show(from)} to {show(to)} from its left side",
          ])
        }
      }
    }

    for item in wall.items.filter(item => item.kind.role is :cabinet) {
      for pipe in plumbing.pipes_beside(kitchen, layout, at, item) {
        lines.push([
          "wall {at + 1}",
          item.label(),
          "in its {pipe.side.name} side, {show(pipe.from)} to {show(pipe.to)} from the back",
        ])
      }
    }
  }

  lines
}

fn appliance_lines(kitchen: Kitchen) -> Lines {
  var lines = Lines()
  for at, wall in kitchen.walls {
    for item in wall.items {
      if item.kind.role is :appliance {
        lines.push(["wall {at + 1}", item.label(), "{show(item.depth)} deep"])
      }
    }
  }

  lines
}

fn sum_lines(kitchen: Kitchen) -> Lines {
  var lines = Lines()
  for at, wall in kitchen.walls {
    for row in cabinet_rows {
      tally = run.tally(wall, row, kitchen.catalog)
      terms = [tally.cabinets, tally.appliances, tally.fillers, tally.gaps].map(term => show(term))
      lines.push(["wall {at + 1} {row.name}", terms.join(" + "), "= {show(wall.length)}"])
    }
  }

  lines
}
