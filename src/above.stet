// Draws the room from above, with the first wall along the top.
import extra/tui { Frame, Style }
import ./app { App }
import ./clearance
import ./floor { Line, Rect }
import ./inches { inch }
import ./item { Item, Row, box_depth }
import ./kitchen { Spot }
import ./looks
import ./run

// The floor in front of each wall that's always in view, enough for an open drawer.
const aisle = 48 * inch

// Maps the floor to cells. A cell covers `across` by `down` of it.
data Scale { bounds: Rect, across: Int, down: Int, left: Int, top: Int }

fn Scale.new(lines: [Line], columns: Int, rows: Int) -> Scale {
  var bounds = lines[0].whole()
  for line in lines { bounds = bounds.joined(line.rect(0, line.length, 0, aisle)) }
  (width, height) = (bounds.right - bounds.left, bounds.bottom - bounds.top)

  // One cell on each side is kept for the walls.
  (least_across, least_down) =
    (width.ceil_div(max(columns - 2, 1)), height.ceil_div(max(rows - 2, 1)))

  // A cell is about twice as tall as it's wide. If rows are scarce, the room is stretched sideways
  // by up to twice, so that narrow cabinets still show.
  across = max(least_across, least_down.ceil_div(if rows < 16 { 4 } else { 2 }))
  down = max(least_down, across * 2)
  Scale {
    bounds,
    across,
    down,
    left: (columns - width / across) / 2,
    top: (rows - height / down) / 2,
  }
}

// Returns the cells that a part of the floor covers. `right` and `bottom` are just past them.
fn Scale.cells(self, rect: Rect) -> Rect {
  Rect {
    left: @left + nearest(rect.left - @bounds.left, @across),
    top: @top + nearest(rect.top - @bounds.top, @down),
    right: @left + nearest(rect.right - @bounds.left, @across),
    bottom: @top + nearest(rect.bottom - @bounds.top, @down),
  }
}

fn nearest(length: Int, cell: Int) -> Int { (length + cell / 2).floor_div(cell) }

pub fn draw(edit frame: Frame, app: App) {
  lines = floor.lay_out(app.plan.walls)
  scale = Scale(lines, frame.columns, frame.rows)
  selected = app.selected()
  for at, line in lines { draw_wall(edit frame, scale, line, app, at) }

  // The upper cabinets would hide the base ones, so only the cursor's row is drawn in full.
  row: Row = if app.cursor.row is :upper { :upper } else { :base }
  for wall, line in lines {
    for piece in run.pieces(app.plan.walls[wall], row, app.plan.catalog) {
      if piece.content is :item(_, _) { continue }

      is_selected = wall == app.cursor.wall and row == app.cursor.row and piece == app.piece()
      cells = scale.cells(line.rect(piece.start, piece.end(), 0, box_depth(row)))
      if is_selected {
        paint(edit frame, at_least_one(cells), "░", looks.selected)
      } else if piece.content is :leftover {
        paint(edit frame, cells, "▒", looks.filler)
      } else if piece.content is :open {
        paint(edit frame, cells, "·", looks.faint)
      }
    }
  }

  for wall, line in lines {
    var count = 0
    for at, item in app.plan.walls[wall].items {
      if not item.is_in(row) or item.depth == 0 { continue }

      // Neighbors are shaded differently, so that the joint between them shows.
      if item.kind.role is not :filler { count += 1 }
      mark = match item.kind {
        :base_void | :upper_void => "░"
        :base_corner | :upper_corner => "▚"
        else => if count % 2 == 0 { "▒" } else { "▓" }
      }

      draw_body(edit frame, scale, line, item, mark, looks.style_of(app, Spot { wall, at }))
    }
  }

  if selected is some(spot) and app.plan.item(spot).depth > 0 {
    draw_selected(edit frame, scale, lines[spot.wall], app, spot)
  }
}

// Also shows the floor that the item needs to open.
fn draw_selected(edit frame: Frame, scale: Scale, line: Line, app: App, spot: Spot) {
  item = app.plan.item(spot)
  swing = line.rect(item.start, item.end(), item.depth, item.depth + clearance.reach(item))
  style = if looks.has_problem(app, spot) { looks.style_of(app, spot) } else { looks.selected }
  paint(
    edit frame,
    scale.cells(swing),
    if line.heading is :east | :west { "╎" } else { "╌" },
    style,
  )
  paint(
    edit frame,
    at_least_one(scale.cells(line.rect(item.start, item.end(), 0, item.depth))),
    "█",
    looks.selected,
  )
  draw_body(edit frame, scale, line, item, "█", looks.selected)
}

fn draw_body(edit frame: Frame, scale: Scale, line: Line, item: Item, mark: Str, style: Style) {
  cells = scale.cells(line.rect(item.start, item.end(), 0, item.depth))
  paint(edit frame, cells, mark, style)
  if item.kind.role is not :appliance and item.kind is not :sink | :pantry { return }

  width = cells.right - cells.left
  name = looks.names_of(item.kind).first_where(text => text.char_count() <= width) else return
  if cells.bottom > cells.top {
    frame.put(
      cells.left + (width - name.char_count()) / 2,
      (cells.top + cells.bottom - 1) / 2,
      name,
      Style { ..style, reverse: true },
    )
  }
}

fn draw_wall(edit frame: Frame, scale: Scale, line: Line, app: App, at: Size) {
  is_level = line.heading is :east | :west
  style = if at == app.cursor.wall { Style { bold: true } } else { looks.faint }
  paint(edit frame, behind(scale, line, 0, line.length), if is_level { "━" } else { "┃" }, style)

  for index, item in app.plan.walls[at].items {
    mark = match item.kind {
      :window => if is_level { "═" } else { "║" }
      :doorway => if is_level { "┄" } else { "┆" }
      :pipe => "o"
      else => continue
    }

    spot = Spot { wall: at, at: index }
    item_style = if app.selected() == spot { looks.selected } else { looks.style_of(app, spot) }
    paint(edit frame, behind(scale, line, item.start, item.end()), mark, item_style)
  }

  number_at = behind(scale, line, line.length / 8, line.length / 8)
  frame.put(number_at.left, number_at.top, "{at + 1}", Style { ..style, reverse: true })
}

// Returns the cells just outside the room along a stretch of wall.
fn behind(scale: Scale, line: Line, start: Int, end: Int) -> Rect {
  cells = scale.cells(line.rect(start, end, 0, 0))
  at_least_one(match line.heading {
    :east => Rect { ..cells, top: cells.top - 1 }
    :north => Rect { ..cells, left: cells.left - 1 }
    :south | :west => cells
  })
}

fn at_least_one(cells: Rect) -> Rect {
  Rect {
    ..cells,
    right: max(cells.right, cells.left + 1),
    bottom: max(cells.bottom, cells.top + 1),
  }
}

fn paint(edit frame: Frame, cells: Rect, mark: Str, style: Style) {
  for row in cells.top..cells.bottom {
    frame.put(cells.left, row, mark.repeat(cells.right - cells.left), style)
  }
}
