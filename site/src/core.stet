// A core: some columns of the bed as they were found, and the same grains in the order they fell.
// What the geologist makes of it is in geologist/.
import ./grain { Grain }
import ./seabed { Cell, ColumnId, Seabed }

pub const width = 11
pub const length = 130

// One column of a core, from the bottom up. `fallen` is the same grains, put back in true order.
pub type Strip { pub readonly found: List<Grain>, pub readonly fallen: List<Grain> }
  claim is_permutation(@fallen, @found)
  claim are_in_order(@fallen)
  claim if are_in_order(@found) { @fallen == @found }

// No grain lies on a younger one.
pub spec fn are_in_order(grains: [Grain]) -> Bool {
  every row in 1..grains.size { grains[row - 1].year <= grains[row].year }
}

fn Strip.new(grains: [Grain]) -> Strip {
  claim result.found == grains

  Strip { found: grains, fallen: grains.sorted_by(grain => grain.year) }
}

// The date that a row's depth suggests.
pub fn Strip.apparent_year(self, row: Size) -> Int { @fallen[row].year }

// A core is a copy, so taking one leaves the bed as it was. `surface` is the height that the
// highest of its columns had. It `is_stick_stirred` if it takes in a cell that the stick has
// stirred.
pub type Core {
  pub readonly left: ColumnId,
  pub readonly bottom: Size,
  pub readonly surface: Size,
  pub readonly strips: List<Strip>,
  pub readonly is_stick_stirred: Bool,
}

// It runs down from the surface, unless it has to start lower to include the cell.
pub fn Core.new(bed: Seabed, cell: Cell) -> Core {
  claim result.strips.size == width and result.left <= cell.x < result.left + width
  claim every k, strip in result.strips {
    every row, grain in strip.found {
      grain == bed.columns[result.left + k].grains[result.bottom + row]
    }
  }

  // It's full length, unless the column ends first.
  claim every k, strip in result.strips {
    strip.found.size == (bed.columns[result.left + k].height() - result.bottom).clamp(0, length)
  }

  // It holds the grain that was pressed, and the ten rows under that.
  claim if bed.grain_at(cell) is some(grain) {
    result.strips[cell.x - result.left].found.get(cell.row - result.bottom) == grain
  }

  claim result.bottom <= max(cell.row - 10, 0)

  // It reaches the surface whenever it can do that too, and is never wasted on water.
  spec heights = bed.columns[result.left..result.left + width].map(column => column.height())
  claim if every height in heights { height <= max(cell.row - 10, 0) + length } {
    every height in heights { height <= result.bottom + length }
  }

  claim result.surface == heights.max()
  claim result.bottom == 0 or any strip in result.strips { strip.found.size == length }
  claim result.is_stick_stirred
    == any held: Cell { result.takes_in(held) and bed.is_stick_stirred_at(held) }

  left = (cell.x - width / 2).clamp(0, seabed.width - width)
  columns = bed.columns[left..left + width]
  surface = columns.map(column => column.height()).max() else panic("a core has columns")
  bottom = max(min(surface - length, max(cell.row, 0) - 10), 0)
  Core {
    left,
    bottom,
    surface,
    strips: columns.map(column => Strip(section(column.grains, bottom))),
    is_stick_stirred: has_stick_stirred_grain(bed, left, bottom),
  }
}

fn has_stick_stirred_grain(bed: Seabed, left: ColumnId, bottom: Size) -> Bool {
  require left + width <= seabed.width

  for x in left..left + width {
    for row in bottom..min(bottom + length, bed.columns[x].height()) {
      if bed.is_stick_stirred_at(Cell { x, row }) { return true }
    }
  }

  false
}

// One of the core's grains came from this cell of the bed.
pub spec fn Core.takes_in(self, cell: Cell) -> Bool {
  @strips.get(cell.x - @left) is some(strip) and 0 <= cell.row - @bottom < strip.found.size
}

fn section(grains: [Grain], bottom: Size) -> [Grain] {
  grains[min(bottom, grains.size)..min(bottom + length, grains.size)]
}
