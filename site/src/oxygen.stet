// How far the water's oxygen soaks into the mud.
import ./column { Column }
import ./seabed { Cell, ColumnId, Seabed, width }
import ./terrain

pub type Percent = Int where 0 <= it <= 100

// In the freshest water and the cleanest mud, there's enough oxygen this many rows down.
pub const deepest_reach = 32

// Food is counted in the top rows of a column, and uses up oxygen in the columns around it too.
const rotting_rows = 10
const spread = 9

// `supply` is what the viewer has asked for, and `level` is what the water has so far. `food` has
// the number of grains that lay near the top of each column when they were last counted.
pub type Oxygen {
  pub supply: Percent = 100,
  pub readonly level: Percent = 100,
  food: List<Size> = List.filled(width, 0),
} where food.size == width

pub fn Oxygen.new() -> Oxygen { Oxygen {} }

// How many rows have enough oxygen, where `food` grains are rotting nearby.
fn reach(level: Percent, food: Size) -> Int {
  claim 0 <= result <= deepest_reach
  claim if level == 0 { result == 0 }
  claim if level == 100 and food == 0 { result == deepest_reach }

  max(deepest_reach * level / 100 - food / 4, 0)
}

fn count_food(column: Column) -> Size {
  column.grains[max(column.height() - rotting_rows, 0)..].count(grain => not grain.is_mineral())
}

pub fn Oxygen.food_near(self, x: ColumnId) -> Size {
  @food[max(x - spread, 0)..min(x + spread + 1, width)].sum()
}

pub fn Oxygen.total_food(self) -> Size { @food.sum() }

// A year's change. It moves the front, and never a grain.
pub fn Oxygen.soak(edit self, edit bed: Seabed) {
  claim every x in 0..width { bed.columns[x].grains == (old bed).columns[x].grains }
  claim bed.fallen == (old bed).fallen and bed.guts == (old bed).guts

  @level = @supply.clamp(@level - 2, @level + 2)
  for x in 0..width { @food[x] = count_food(bed.columns[x]) }
  for x in 0..width {
    bed.move_front_toward(Cell { x, row: @natural_front(bed, x) })
  }
}

// The front follows the broad shape of the surface, and not each bump in it.
fn Oxygen.natural_front(self, bed: Seabed, x: ColumnId) -> Int {
  rows = reach(@level, @food_near(x))
  if rows == 0 { return bed.columns[x].height() }
  terrain.height_near(bed, F32(x), radius: spread).round().to_int_clamped(0) - rows
}
