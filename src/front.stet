// Draws the current wall as it looks from the front.
import extra/tui { Frame, Style }
import ./app { App }
import ./countertops
import ./inches { inch, plain }
import ./item { Item, Row }
import ./kitchen { Spot }
import ./looks
import ./run { Piece }
import ./wall { Wall }

// A wall that would need more than this to fit scrolls instead.
const most_per_column = 3 * inch

// A rectangle of cells.
data Area { left: Int, top: Int, width: Int, height: Int }

// The screen rows at which each part of the wall begins. The upper cabinets begin at 0.
data Bands { backsplash: Int, counter: Int, base: Int, pipes: Int }

fn Bands.new(height: Int) -> Bands {
  pipes = height - 1
  base = pipes - (height * 2 / 5)
  Bands { backsplash: base - 1 - height / 10, counter: base - 1, base, pipes }
}

// Gives a column to each place where an item begins or ends. They're to scale, except that no two
// share one, so the thinnest filler still shows.
fn edge_columns(wall: Wall, columns: Int) -> Map<Int, Int> {
  var edges: List<Int> = [0, wall.length]
  for item in wall.items { edges.extend([item.start, item.end()]) }
  edges.sort()
  edges.dedup()

  to_scale = columns.clamp(wall.length / most_per_column, wall.length.ceil_div(inch))
  total = max(to_scale, edges.size - 1)
  var found = Map<Int, Int>(), previous = -1
  for index, edge in edges {
    latest = total - (edges.size - 1 - index)
    previous = min(max((edge * total + wall.length / 2) / wall.length, previous + 1), latest)
    found[edge] = previous
  }

  found
}

pub fn draw(edit frame: Frame, app: App) {
  wall = app.wall()
  bands = Bands(frame.rows)
  columns = edge_columns(wall, frame.columns)
  current = app.piece()

  // A short wall is centered, and a long one keeps the selection in view.
  spare = frame.columns - columns[wall.length]
  middle = (columns[current.start] + columns[current.end()]) / 2
  shift = if spare >= 0 { spare / 2 } else { (frame.columns / 2 - middle).clamp(spare, 0) }

  for top in countertops.under_counter(app.plan.value) {
    if top.wall != app.cursor.wall { continue }

    left = columns[top.start]
    frame.put(left + shift, bands.counter, "▄".repeat(columns[top.end] - left), Style {})
  }

  for row in Row.all {
    for piece in run.pieces(wall, row, app.plan.catalog) {
      (left, width) = (columns[piece.start] + shift, columns[piece.end()] - columns[piece.start])
      area = match row {
        :upper => Area { left, width, top: 0, height: bands.backsplash }
        :base => Area { left, width, top: bands.base, height: bands.pipes - bands.base }
        :pipes => Area { left, width, top: bands.pipes, height: 1 }
      }

      is_selected = piece == current and (row == app.cursor.row or piece.content is :item(_, _))
      if piece.content is :item(at, _) {
        draw_item(
          edit frame,
          area,
          bands,
          app,
          Spot { wall: app.cursor.wall, at },
          row,
          is_selected,
        )
      } else {
        draw_space(edit frame, area, piece, row, is_selected)
      }
    }
  }

  if shift < 0 { frame.put(0, bands.counter, "◀", looks.selected) }
  if shift > spare {
    frame.put(frame.columns - 1, bands.counter, "▶", looks.selected)
  }
}

fn draw_space(edit frame: Frame, area: Area, piece: Piece, row: Row, is_selected: Bool) {
  if piece.content is :leftover {
    return shade(
      edit frame,
      area,
      if is_selected { "█" } else { "▒" },
      if is_selected { looks.selected } else { looks.filler },
    )
  }

  style = if is_selected { looks.selected } else { looks.faint }
  if row is :pipes {
    return shade(edit frame, area, if is_selected { "━" } else { " " }, style)
  }

  if piece.content is :bare {
    return shade(edit frame, area, if is_selected { "░" } else { " " }, style)
  }

  shade(edit frame, area, if is_selected { "░" } else { "·" }, style)
  size = plain(piece.width)
  center(edit frame, area, area.top + area.height / 2, [" {size} open ", " {size} ", size], style)
}

fn draw_item(
  edit frame: Frame,
  band: Area,
  bands: Bands,
  app: App,
  spot: Spot,
  row: Row,
  is_selected: Bool,
) {
  item = app.plan.item(spot)
  style = if is_selected { looks.selected } else { looks.style_of(app, spot) }
  if item.kind is :pipe {
    return shade(edit frame, band, if is_selected { "█" } else { "╨" }, style)
  }

  if item.kind.role is :filler {
    return shade(edit frame, band, if is_selected { "█" } else { "▒" }, style)
  }

  // A tall item is drawn with the base row, apart from a stove's hood.
  if item.kind.level is :tall and row is :upper {
    if item.kind is :stove {
      outline(edit frame, band, border_of(item, is_selected), style)
      center(edit frame, inside(band), band.top + band.height / 2, ["hood"], style)
    }

    return
  }

  area = match item.kind {
    :stove => Area { ..band, top: bands.counter, height: bands.pipes - bands.counter }
    :window => Area { ..band, height: bands.counter }
    _ if item.kind.level is :tall => Area { ..band, top: 0, height: bands.pipes }
    else => band
  }

  outline(edit frame, area, border_of(item, is_selected), style)
  label(edit frame, inside(area), item, style)
  if item.kind is :stove {
    center(edit frame, inside(area), area.top + 1, ["○ ○ ○ ○", "○ ○"], style)
  }

  if item.kind is :sink {
    center(edit frame, area, bands.counter, ["▙▁▁▁▁▟", "▙▁▟"], style)
  }

  (left, right) = (area.left + min(1, area.width - 1), area.left + max(area.width - 2, 0))
  has_problem = looks.has_problem(app, spot)
  if item.is_pinned { frame.put(left, area.top, "*", style) }
  if has_problem { frame.put(right, area.top, "!", looks.style_of(app, spot)) }

  // A narrow cabinet has room for only one mark on its top.
  if item.is_suggested {
    frame.put(left, if has_problem and left == right { area.top + 1 } else { area.top }, "~", style)
  }
}

// Writes the item's width, under its name if there's room for both.
fn label(edit frame: Frame, area: Area, item: Item, style: Style) {
  if area.height < 1 { return }

  row = area.top + (area.height + 1) / 2 - if area.height == 1 { 1 } else { 0 }
  center(edit frame, area, row, [plain(item.width)], style)
  if area.height > 1 {
    center(edit frame, area, row - 1, looks.names_of(item.kind), style)
  }
}

// The four corners from the top left, and then the horizontal and the vertical line.
fn border_of(item: Item, is_selected: Bool) -> [Str; 6] {
  if is_selected { return ["┏", "┓", "┗", "┛", "━", "┃"] }
  if item.kind is :window { return ["╔", "╗", "╚", "╝", "═", "║"] }
  if item.kind.role is :gap {
    ["┌", "┐", "└", "┘", "╌", "╎"]
  } else {
    ["┌", "┐", "└", "┘", "─", "│"]
  }
}

fn outline(edit frame: Frame, area: Area, border: [Str; 6], style: Style) {
  if area.width < 2 or area.height < 2 { return shade(edit frame, area, border[5], style) }

  (line, blank) = (border[4].repeat(area.width - 2), " ".repeat(area.width - 2))
  frame.put(area.left, area.top, "{border[0]}{line}{border[1]}", style)
  for row in area.top + 1..area.top + area.height - 1 {
    frame.put(area.left, row, "{border[5]}{blank}{border[5]}", style)
  }

  frame.put(area.left, area.top + area.height - 1, "{border[2]}{line}{border[3]}", style)
}

fn inside(area: Area) -> Area {
  Area { left: area.left + 1, top: area.top + 1, width: area.width - 2, height: area.height - 2 }
}

fn shade(edit frame: Frame, area: Area, mark: Str, style: Style) {
  for row in area.top..area.top + area.height {
    frame.put(area.left, row, mark.repeat(area.width), style)
  }
}

// Writes the first of these texts that fits across the area.
fn center(edit frame: Frame, area: Area, row: Int, texts: [Str], style: Style) {
  text = texts.first_where(each_text => each_text.char_count() <= area.width) else return
  frame.put(area.left + (area.width - text.char_count()) / 2, row, text, style)
}
