// The styles of the screen, and the colors and short names that both drawings use.
import extra/tui { Color, Style }
import ./app { App }
import ./item { Kind }
import ./kitchen { Spot }

pub const selected = Style { color: :cyan, bold: true }
pub const faint = Style { dim: true }
pub const alert = Style { color: :red, bold: true }
pub const filler = Style { color: :yellow }

table color_of(kind: Kind) -> Color {
  :stove or :refrigerator or :dishwasher => :magenta
  :window or :pipe                       => :blue
  :sink                                  => :green
  :base_filler or :upper_filler or :base_strip or :upper_strip => :yellow
  else                                   => :usual
}

// The names that an item goes by in a drawing, longest first.
pub fn names_of(kind: Kind) -> List<Str> {
  match kind {
    :base => ["──", "─"]
    :drawers => ["≡≡≡", "≡"]
    :sink => ["sink", "S"]
    :pantry => ["pantry", "P"]
    :stove => ["stove", "St"]
    :refrigerator => ["fridge", "R"]
    :dishwasher => ["dishwasher", "DW", "D"]
    :window => ["window", "win"]
    :doorway => ["doorway", "door"]
    :base_gap | :upper_gap => ["gap"]
    :base_corner | :upper_corner => ["corner", "C"]
    :base_void | :upper_void => ["dead"]
    :upper | :pipe | :base_filler | :upper_filler | :base_strip | :upper_strip => []
  }
}

pub fn has_problem(app: App, spot: Spot) -> Bool {
  app.problems.value.any(problem => problem.spot == spot)
}

pub fn style_of(app: App, spot: Spot) -> Style {
  kind = app.plan.item(spot).kind
  if has_problem(app, spot) { return alert }
  Style { color: color_of(kind), dim: kind.role is :gap and kind is not :window }
}
