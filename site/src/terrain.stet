// The lie of the land. Places are measured in cells, with y running up from the bedrock.
import shading { Vec2 }
import ./grain { Grain }
import ./seabed { Cell, ColumnId, Seabed, width }

// A loose grain rolls to a column this near, if that's at least two rows lower.
const roll_distance = 3

pub fn column_at(x: F32) -> ColumnId { x.floor().to_int_clamped(0, width - 1) }

pub fn cell_at(place: Vec2) -> Cell {
  Cell { x: column_at(place.x), row: place.y.floor().to_int_clamped() }
}

// The view can stop a hair beyond a wall without showing it.
pub fn is_in_wall(place: Vec2) -> Bool { place.x < -0.01 or place.x > F32(width) + 0.01 }

// The average height of the columns within `radius` of x.
pub fn height_near(bed: Seabed, x: F32, radius: Size = 2) -> F32 {
  middle = column_at(x)
  near = bed.columns[max(middle - radius, 0)..min(middle + radius + 1, width)]
  F32(near.sum(column => column.height())) / F32(near.size)
}

pub fn mean_height(bed: Seabed) -> F32 { height_near(bed, 0, radius: width) }

// The height of the highest column.
pub fn peak(bed: Seabed) -> Size {
  claim every column in bed.columns { column.height() <= result }
  claim any column in bed.columns { column.height() == result }

  bed.columns.map(column => column.height()).max() else panic("a bed has columns")
}

// The lowest column that a grain could roll to from x, if there's one.
fn downhill(bed: Seabed, x: ColumnId) -> ColumnId? {
  var best: ColumnId? = none, best_height = bed.columns[x].height() - 1

  // Odd and even columns look opposite ways first, so that ties don't sweep the mud to one side.
  side = if x % 2 == 0 { 1 } else { -1 }
  for distance in 1..=roll_distance {
    for offset in [side * distance, -side * distance] {
      other = ColumnId.of(x + offset) else continue
      height = bed.columns[other].height()
      if height < best_height { (best, best_height) = (other, height) }
    }
  }

  best
}

// Where a grain that lands on column x comes to rest.
pub fn resting_place(bed: Seabed, x: ColumnId) -> ColumnId {
  var place = x
  while downhill(bed, place) is some(lower) { place = lower }
  place
}

// The cell where a grain that's dropped at x would end up.
pub fn landing_cell(bed: Seabed, x: F32) -> Cell { bed.above(resting_place(bed, column_at(x))) }

// The animals leave pits and mounds, whose steep sides crumble.
pub fn slump(edit bed: Seabed) {
  claim bed.preserves(old bed) and bed.fallen == (old bed).fallen and bed.guts == (old bed).guts
  claim if (old bed).is_still() { identical(bed, old bed) }

  // No record changes, since that's nobody's doing.
  claim every grain: Grain {
    bed.count_in_columns(grain) == (old bed).count_in_columns(grain)
  }

  for x in 0..width {
    if downhill(bed, x) is some(lower) { bed.crumble(bed.top(x), bed.above(lower)) }
  }
}
