// The grain that misled the geologist.
import ../core { Core, Strip }
import ../grain { Grain }
import ./dating { Mark }

// A grain of a core, and its place there, counted from the core's own left and bottom.
pub data Clue { column: Size, row: Size, grain: Grain }

// The grain in this row is of the mark's event, and gives it its apparent date.
spec fn dates(strip: Strip, mark: Mark, row: Int) -> Bool {
  0 <= row < strip.found.size
    and strip.found[row].event == mark.event
    and strip.fallen[row].year == mark.apparent_year
}

// It's the lowest of the grains that date the event, and the leftmost in that row.
pub spec fn Clue.is_deepest_of(self, mark: Mark, strips: [Strip]) -> Bool {
  @column < strips.size
    and dates(strips[@column], mark, @row)
    and @grain == strips[@column].found[@row]
    and every column, strip in strips {
      every row in 0..strip.found.size {
        if dates(strip, mark, row) { @row < row or (@row == row and @column <= column) }
      }
    }
}

// The grain that dates one of the core's events.
pub fn clue_to(mark: Mark, core: Core) -> Clue {
  claim result.is_deepest_of(mark, core.strips)

  deepest_of(core, mark) else panic("every mark is dated by a grain")
}

fn deepest_of(core: Core, mark: Mark) -> Clue? {
  claim is_deepest_in(result, mark, core.strips)

  var deepest: Clue? = none
  for column, strip in core.strips {
    row = lowest_to_date(strip, mark) else continue
    if deepest is some(clue) and clue.row <= row { continue }
    deepest = Clue { column, row, grain: strip.found[row] }
  }

  deepest
}

spec fn is_deepest_in(found: Clue?, mark: Mark, strips: [Strip]) -> Bool {
  match found {
    some(clue) => clue.is_deepest_of(mark, strips)
    none => every strip in strips {
      every row in 0..strip.found.size { not dates(strip, mark, row) }
    }
  }
}

fn lowest_to_date(strip: Strip, mark: Mark) -> Size? {
  claim if result is some(row) { dates(strip, mark, row) }
  claim every row in 0..(result else strip.found.size) { not dates(strip, mark, row) }

  for row, grain in strip.found {
    if grain.event == mark.event and strip.apparent_year(row) == mark.apparent_year { return row }
  }

  none
}
