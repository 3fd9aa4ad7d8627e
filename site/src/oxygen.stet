// How far the water's oxygen soaks into the mud.
import ./column { Column }
import ./seabed { Cell, ColumnId, Seabed, width }

pub type Percent = Int where 0 <= it <= 100

// In the freshest water and the cleanest mud, there's enough oxygen this many rows under the broad
// surface. That's a few more under the top of a bump, or of a mound that has only just been raised.
pub const deepest_reach = 32

// Food is counted in the top rows of a column, and uses up oxygen in the columns around it too.
const rotting_rows = 10
const spread = 9

// `supply` is what the viewer has asked for, and `level` is what the water has so far. `food` has
// the number of grains that lay near the top of each column when they were last counted.
pub type Oxygen {
  pub supply: Percent = 100,
  pub readonly level: Percent = 100,
  food: List<Size> = List.filled(width, 0),
} where food.size == width

pub fn Oxygen.new() -> Oxygen { Oxygen {} }

// How many rows have enough oxygen, where `food` grains are rotting nearby.
fn reach(level: Percent, food: Size) -> Int {
  claim 0 <= result <= deepest_reach
  claim if level == 0 { result == 0 }
  claim if level == 100 and food == 0 { result == deepest_reach }

  max(deepest_reach * level / 100 - food / 4, 0)
}

fn count_food(column: Column) -> Size {
  column.grains[max(column.height() - rotting_rows, 0)..].count(grain => not grain.is_mineral())
}

pub fn Oxygen.food_near(self, x: ColumnId) -> Size {
  @food[max(x - spread, 0)..min(x + spread + 1, width)].sum()
}

pub fn Oxygen.total_food(self) -> Size { @food.sum() }

// A year's change. It moves the front, and never a grain.
pub fn Oxygen.soak(edit self, edit bed: Seabed) {
  claim every x in 0..width { bed.columns[x].grains == (old bed).columns[x].grains }
  claim bed.fallen == (old bed).fallen and bed.guts == (old bed).guts
  claim @supply == old @supply and @level == @supply.clamp(old @level - 2, old @level + 2)
  claim every x, column in bed.columns {
    @food[x] == column.grains[max(column.height() - 10, 0)..].count(grain => grain.stuff == :food)
  }

  // Each front moves one row toward the depth that the water's oxygen and the rotting food allow.
  claim every x, before in (old bed).columns {
    bed.columns[x].front
      == @front_wanted(old bed, x)
        .clamp(before.front - 1, before.front + 1)
        .clamp(0, before.height())
  }

  // Oxygen never soaks below the limit, and a front that has been left under it rises.
  claim every x, before in (old bed).columns {
    bed.columns[x].front >= min(min(reach_limit(bed, x), before.front + 1), before.height())
  }

  @level = @supply.clamp(@level - 2, @level + 2)
  for x in 0..width { @food[x] = count_food(bed.columns[x]) }
  for x in 0..width {
    invariant bed.layout().stacks == (old bed).layout().stacks
    invariant every k, before in (old bed).columns {
      bed.columns[k].front
        == if k < x {
          @front_wanted(old bed, k)
            .clamp(before.front - 1, before.front + 1)
            .clamp(0, before.height())
        } else {
          before.front
        }
    }

    bed.move_front_toward(Cell { x, row: @natural_front(bed, x) })
  }
}

// The front follows the broad shape of the surface, and not each bump in it.
fn Oxygen.natural_front(self, bed: Seabed, x: ColumnId) -> Int {
  claim result == @front_wanted(bed, x)

  rows = reach(@level, @food_near(x))
  if rows == 0 { return bed.columns[x].height() }
  broad_surface(bed, x) - rows
}

fn broad_surface(bed: Seabed, x: ColumnId) -> Int {
  claim result == surface(bed, x)

  near = bed.columns[max(x - spread, 0)..min(x + spread + 1, width)]
  (near.sum(column => column.height()) + near.size / 2) / near.size
}

// Whether the animals can get at a grain now, could with more oxygen, or couldn't with any.
pub type Exposure = within_reach | awaiting_oxygen | too_deep

pub fn exposure_at(bed: Seabed, cell: Cell) -> Exposure {
  claim (result == :within_reach) == bed.has_oxygen_at(cell)
  claim (result == :too_deep)
    == (not bed.has_oxygen_at(cell) and cell.row < reach_limit(bed, cell.x))

  if bed.has_oxygen_at(cell) { return :within_reach }
  if broad_surface(bed, cell.x) - cell.row > deepest_reach { :too_deep } else { :awaiting_oxygen }
}

// ## Where the front belongs
// The numbers are written out again here, so that retuning the code above can't move the rules.

// The mean height of the columns within nine of x, to the nearest row.
pub spec fn surface(bed: Seabed, x: ColumnId) -> Int {
  heights = bed.layout().stacks[max(x - 9, 0)..min(x + 10, width)].map(stack => stack.size)
  (heights.sum() + heights.size / 2) / heights.size
}

// The lowest row that oxygen can ever soak into.
pub spec fn reach_limit(bed: Seabed, x: ColumnId) -> Int { surface(bed, x) - 32 }

spec fn Oxygen.front_wanted(self, bed: Seabed, x: ColumnId) -> Int {
  rows = 32 * @level / 100 - @food[max(x - 9, 0)..min(x + 10, width)].sum() / 4
  if rows <= 0 { bed.columns[x].height() } else { surface(bed, x) - rows }
}
