// The viewer's stick, which shuffles the grains in a ring.
import random { Rng }
import ./seabed { Cell, Seabed, width }

pub const radius = 5

// The number is written out again here, so that retuning the code can't move the rule.
pub spec fn is_in_ring(cell: Cell, middle: Cell) -> Bool {
  (across, up) = (cell.x - middle.x, cell.row - middle.row)
  across * across + up * up <= 25
}

// The ring is cut off at the walls.
fn ring_around(middle: Cell) -> List<Cell> {
  claim every cell: Cell { result.has(cell) == is_in_ring(cell, middle) }

  var cells = List<Cell>()
  for x in max(middle.x - radius, 0)..min(middle.x + radius + 1, width) {
    for up in -radius..=radius {
      invariant every cell: Cell {
        cells.has(cell)
          == (is_in_ring(cell, middle)
            and (cell.x < x or (cell.x == x and cell.row < middle.row + up)))
      }

      across = x - middle.x
      if across * across + up * up <= radius * radius {
        cells.push(Cell { x, row: middle.row + up })
      }
    }
  }

  cells
}

// Whether the ring takes in a grain that the stick has to leave alone.
pub fn meets_airless_mud(bed: Seabed, middle: Cell) -> Bool {
  ring_around(middle).any(cell => 0 <= cell.row < bed.columns[cell.x].front)
}

// It has random numbers of its own, and so takes none from the snow or the animals.
pub type Stick { rng: Rng }

pub fn Stick.new(seed: Int) -> Stick { Stick { rng: random.new(seed) } }

// Layers out of the animals' reach stay exactly as they were left, so it only takes the grains that
// have oxygen. Every order of those is as likely as any other.
pub fn Stick.stir(edit self, edit bed: Seabed, middle: Cell) {
  claim bed.rearranges(old bed) and bed.preserves(old bed)
  claim every cell: Cell {
    is_in_ring(cell, middle) or bed.grain_at(cell) == (old bed).grain_at(cell)
  }

  claim every cell: Cell {
    bed.is_stick_stirred_at(cell)
      == ((old bed).is_stick_stirred_at(cell)
        or (is_in_ring(cell, middle) and (old bed).has_oxygen_at(cell)))
  }

  cells = ring_around(middle).filter(cell => bed.has_oxygen_at(cell))
  for cell in cells { bed.mark_stick_stirred(cell) }
  for k in 1..cells.size { bed.trade(cells[k], cells[@rng.below(k + 1)]) }
}

// The cells along a straight line, each of which touches the one before. `from` is left out.
pub fn path_between(from: Cell, to: Cell) -> List<Cell> {
  (across, up) = (to.x - from.x, to.row - from.row)
  steps = max(across.abs(), up.abs())
  List.filled_by(steps, k => Cell {
    x: from.x + share(across, k + 1, steps),
    row: from.row + share(up, k + 1, steps),
  })
}

// This is rounded to the nearest cell.
fn share(distance: Int, done: Int, steps: Int) -> Int {
  (2 * distance * done + steps).floor_div(2 * steps)
}
