// A core, and what a geologist makes of it. She knows exactly how fast the mud built up, so she
// would date every grain correctly from its depth, if nothing had moved.
import ./grain { Grain, Stuff }
import ./seabed { Cell, ColumnId, Seabed }

pub const width = 11
pub const length = 130

// An event needs this many grains in the core to be noticed.
const fewest_grains = 6

// The chart has room to label this many events.
const most_labels = 12

// One column of a core, from the bottom up. `fallen` is the same grains, put back in true order.
pub type Strip { pub readonly found: List<Grain>, pub readonly fallen: List<Grain> }
  claim is_permutation(@fallen, @found)
  claim are_in_order(@fallen)
  claim if are_in_order(@found) { @fallen == @found }

// No grain lies on a younger one.
spec fn are_in_order(grains: [Grain]) -> Bool {
  every row in 1..grains.size { grains[row - 1].year <= grains[row].year }
}

fn Strip.new(grains: [Grain]) -> Strip {
  claim result.found == grains

  Strip { found: grains, fallen: grains.sorted_by(grain => grain.year) }
}

// The date that a row's depth suggests.
fn Strip.apparent_year(self, row: Size) -> Int { @fallen[row].year }

// A core is a copy, so taking one leaves the bed as it was. `surface` is the height that the
// highest of its columns had. It `is_stick_stirred` if it takes in a cell that the stick has
// stirred.
pub type Core {
  pub readonly left: ColumnId,
  pub readonly bottom: Size,
  pub readonly surface: Size,
  pub readonly strips: List<Strip>,
  pub readonly is_stick_stirred: Bool,
}

// It runs down from the surface, unless it has to start lower to include the cell.
pub fn Core.new(bed: Seabed, cell: Cell) -> Core {
  claim result.strips.size == width and result.left <= cell.x < result.left + width
  claim every k, strip in result.strips {
    every row, grain in strip.found {
      grain == bed.columns[result.left + k].grains[result.bottom + row]
    }
  }

  // It's full length, unless the column ends first.
  claim every k, strip in result.strips {
    strip.found.size == (bed.columns[result.left + k].height() - result.bottom).clamp(0, length)
  }

  // It holds the grain that was pressed, and the ten rows under that.
  claim if bed.grain_at(cell) is some(grain) {
    result.strips[cell.x - result.left].found.get(cell.row - result.bottom) == grain
  }

  claim result.bottom <= max(cell.row - 10, 0)

  // It reaches the surface whenever it can do that too, and is never wasted on water.
  spec heights = bed.columns[result.left..result.left + width].map(column => column.height())
  claim if every height in heights { height <= max(cell.row - 10, 0) + length } {
    every height in heights { height <= result.bottom + length }
  }

  claim result.surface == heights.max()
  claim result.bottom == 0 or any strip in result.strips { strip.found.size == length }
  claim result.is_stick_stirred
    == any held: Cell { result.takes_in(held) and bed.is_stick_stirred_at(held) }

  left = (cell.x - width / 2).clamp(0, seabed.width - width)
  columns = bed.columns[left..left + width]
  surface = columns.map(column => column.height()).max() else panic("a core has columns")
  bottom = max(min(surface - length, max(cell.row, 0) - 10), 0)
  Core {
    left,
    bottom,
    surface,
    strips: columns.map(column => Strip(section(column.grains, bottom))),
    is_stick_stirred: has_stick_stirred_grain(bed, left, bottom),
  }
}

fn has_stick_stirred_grain(bed: Seabed, left: ColumnId, bottom: Size) -> Bool {
  require left + width <= seabed.width

  for x in left..left + width {
    for row in bottom..min(bottom + length, bed.columns[x].height()) {
      if bed.is_stick_stirred_at(Cell { x, row }) { return true }
    }
  }

  false
}

// One of the core's grains came from this cell of the bed.
pub spec fn Core.takes_in(self, cell: Cell) -> Bool {
  @strips.get(cell.x - @left) is some(strip) and 0 <= cell.row - @bottom < strip.found.size
}

fn section(grains: [Grain], bottom: Size) -> [Grain] {
  grains[min(bottom, grains.size)..min(bottom + length, grains.size)]
}

// A grain, with the date that the true order has in the same row.
spec data Find { grain: Grain, apparent_year: Int }

spec fn finds_in(strip: Strip) -> [Find] {
  range_list(0, strip.found.size)
    .map(row => Find { grain: strip.found[row], apparent_year: strip.fallen[row].year })
}

spec fn years_out_by(find: Find) -> Int { (find.apparent_year - find.grain.year).abs() }

// How many years the geologist's date for a grain is out by, on average.
pub fn Core.mean_error(self) -> Int {
  spec grains = @strips.sum(strip => strip.found.size)
  spec years_out = @strips.sum(strip => finds_in(strip).sum(years_out_by))
  claim result == if grains == 0 { 0 } else { years_out / grains }

  var total = 0
  for k, strip in @strips {
    spec earlier_strips = @strips[..k].sum(earlier => finds_in(earlier).sum(years_out_by))

    invariant total == earlier_strips

    for row, grain in strip.found {
      invariant total == earlier_strips + finds_in(strip)[..row].sum(years_out_by)

      total += (strip.apparent_year(row) - grain.year).abs()
    }
  }

  total / max(@strips.sum(strip => strip.found.size), 1)
}

// The row at which a year begins in the true order, averaged across the core.
pub fn Core.row_of(self, year: Int) -> F64 {
  F64(@strips.sum(strip => strip.fallen.count(grain => grain.year < year))) / F64(width)
}

// An event, as the core shows it. Like a real geologist, she dates it by its deepest grain.
pub data Mark { key event: Int, stuff: Stuff, true_year: Int, apparent_year: Int, grains: Int }

spec fn thickness(finds: [Find], event: Int) -> Int {
  finds.count(find => find.grain.event == event)
}

// The mark counts its event's grains, and has their color and the earliest of their dates.
spec fn Mark.sums_up(self, finds: [Find]) -> Bool {
  @grains == thickness(finds, @event)
    and (any find in finds { find.grain.event == @event and find.grain.stuff == @stuff })
    and (any find in finds { find.grain.event == @event and find.grain.year == @true_year })
    and (any find in finds {
      find.grain.event == @event and find.apparent_year == @apparent_year
    })
    and every find in finds {
      if find.grain.event == @event {
        @true_year <= find.grain.year and @apparent_year <= find.apparent_year
      }
    }
}

spec fn tallies(marks: Map<Int, Mark>, finds: [Find]) -> Bool {
  (every event, mark in marks { mark.event == event and mark.sums_up(finds) })
    and every event: Int { marks.has(event) or thickness(finds, event) == 0 }
}

// The events that can be seen in the core, from the oldest to the newest.
pub fn Core.marks(self) -> List<Mark> {
  spec finds = @strips.flat_map(finds_in)
  claim every mark in result { mark.sums_up(finds) and mark.grains >= 6 }
  claim are_distinct(result)
  claim every k in 1..result.size { result[k - 1].true_year <= result[k].true_year }

  // No event of six grains or more is left out.
  claim every event: Int {
    if thickness(finds, event) >= 6 {
      any mark in result { mark.event == event }
    }
  }

  // Grains that lie in the order they fell never mislead her. A heap that crumbles can upset that
  // order, even with no animal or stick.
  claim if every strip in @strips { are_in_order(strip.found) } {
    every mark in result { mark.apparent_year == mark.true_year }
  }

  prove if every strip in @strips { are_in_order(strip.found) } {
    every find in finds { find.apparent_year == find.grain.year }
  }

  tally = @tally()
  noticed = tally.values().filter(mark => mark.grains >= fewest_grains)
  prove every event: Int {
    if thickness(finds, event) >= 6 { tally.has(event) and tally.values().has(tally[event]) }
  }

  noticed.sorted_by(mark => (mark.true_year, -mark.grains))
}

spec fn are_distinct(marks: [Mark]) -> Bool {
  every later in 0..marks.size {
    every earlier in 0..later { marks[earlier].event != marks[later].event }
  }
}

// A mark for every event that has a grain in the core.
fn Core.tally(self) -> Map<Int, Mark> {
  claim tallies(result, @strips.flat_map(finds_in))

  var marks = Map<Int, Mark>()
  for k, strip in @strips {
    spec earlier_strips = @strips[..k].flat_map(finds_in)

    invariant tallies(marks, earlier_strips)

    for row, grain in strip.found {
      spec done = earlier_strips + finds_in(strip)[..row]

      invariant tallies(marks, done)

      add_grain(edit marks, grain, strip.apparent_year(row), proof_only(done))
    }
  }

  marks
}

fn add_grain(
  edit marks: Map<Int, Mark>,
  grain: Grain,
  apparent_year: Int,
  done: ProofOnly<List<Find>>,
) {
  proved require tallies(marks, done)
  claim tallies(marks, done + [Find { grain, apparent_year }])

  event = grain.event else return
  first = Mark { event, stuff: grain.stuff, true_year: grain.year, apparent_year, grains: 0 }
  edit mark = marks.get_or_insert(event, first)
  mark.true_year = min(mark.true_year, grain.year)
  mark.apparent_year = min(mark.apparent_year, apparent_year)
  mark.grains += 1
}

// Two events that the geologist has the wrong way round.
pub type Mixup { pub readonly earlier: Mark, pub readonly later: Mark }
  claim @earlier.true_year < @later.true_year and @later.apparent_year < @earlier.apparent_year

pub fn mixups_among(marks: [Mark]) -> List<Mixup> {
  // Each pair that's the wrong way round is listed once, and nothing else is.
  claim every mixup: Mixup {
    result.count_of(mixup) == marks.count_of(mixup.earlier) * marks.count_of(mixup.later)
  }

  claim result.is_empty() == every a in marks {
    every b in marks {
      if a.true_year < b.true_year { a.apparent_year <= b.apparent_year }
    }
  }

  var found = List<Mixup>()
  for i, earlier in marks {
    invariant every mixup: Mixup {
      found.count_of(mixup) == marks[..i].count_of(mixup.earlier) * marks.count_of(mixup.later)
    }

    spec before = found
    for j, later in marks {
      invariant every mixup: Mixup {
        found.count_of(mixup) - before.count_of(mixup)
          == if mixup.earlier == earlier { marks[..j].count_of(mixup.later) } else { 0 }
      }

      if earlier.true_year < later.true_year and later.apparent_year < earlier.apparent_year {
        found.push(Mixup { earlier, later })
      }
    }
  }

  found
}

// The pair whose apparent dates are the furthest the wrong way round.
pub fn worst_of(mixups: [Mixup]) -> Mixup? {
  claim (result is none) == mixups.is_empty()
  claim if result is some(worst) {
    mixups.has(worst) and every other in mixups {
      other.earlier.apparent_year - other.later.apparent_year
        <= worst.earlier.apparent_year - worst.later.apparent_year
    }
  }

  mixups.max_by(mixup => mixup.earlier.apparent_year - mixup.later.apparent_year)
}

// The pair to tell the viewer of: the worst mix-up, or else two events that share one of their
// dates and not the other. The second fell no earlier than the first, and looks no younger.
pub fn misreading_among(marks: [Mark]) -> (Mark, Mark)? {
  // The viewer is never told that all is well when it isn't, or the reverse.
  claim (result is none) == every a in marks {
    every b in marks {
      (a.true_year < b.true_year) == (a.apparent_year < b.apparent_year)
    }
  }

  claim if result is some((a, b)) {
    marks.has(a)
      and marks.has(b)
      and a.true_year <= b.true_year
      and b.apparent_year <= a.apparent_year
      and (a.true_year < b.true_year or b.apparent_year < a.apparent_year)
  }

  if worst_of(mixups_among(marks)) is some(worst) { return (worst.earlier, worst.later) }
  earlier = try marks.first_where(a => marks.any(b => is_tie(a, b)))
  later = marks.first_where(b => is_tie(earlier, b)) else panic("it has a tie")
  (earlier, later)
}

fn is_tie(earlier: Mark, later: Mark) -> Bool {
  (earlier.true_year < later.true_year and later.apparent_year == earlier.apparent_year)
    or (earlier.true_year == later.true_year and later.apparent_year < earlier.apparent_year)
}

// The viewer is never told that a core reads true while any two of its events of six grains or more
// don't. This speaks of the core's grains, and not of the events that she happens to pick out.
pub proof fn is_never_wrongly_cleared(core: Core, a: Mark, b: Mark) {
  spec finds = core.strips.flat_map(finds_in)

  require a.sums_up(finds) and a.grains >= 6
  require b.sums_up(finds) and b.grains >= 6

  claim if misreading_among(core.marks()) is none {
    (a.true_year < b.true_year) == (a.apparent_year < b.apparent_year)
  }
}

// A grain of a core, and its place there, counted from the core's own left and bottom.
pub data Clue { column: Size, row: Size, grain: Grain }

// The grain in this row is of the mark's event, and gives it its apparent date.
spec fn Strip.dates(self, mark: Mark, row: Int) -> Bool {
  0 <= row < @found.size
    and @found[row].event == mark.event
    and @fallen[row].year == mark.apparent_year
}

// It's the lowest of the grains that date the event, and the leftmost in that row.
spec fn Clue.is_deepest_of(self, mark: Mark, strips: [Strip]) -> Bool {
  @column < strips.size
    and strips[@column].dates(mark, @row)
    and @grain == strips[@column].found[@row]
    and every column, strip in strips {
      every row in 0..strip.found.size {
        if strip.dates(mark, row) { @row < row or (@row == row and @column <= column) }
      }
    }
}

// The grain that dates the event that looks too old, if the verdict names one.
pub fn Core.clue(self) -> Clue? {
  claim match misreading_among(@marks()) {
    none => result is none
    some((_, too_old)) => result is some(clue) and clue.is_deepest_of(too_old, @strips)
  }

  (_, too_old) = try misreading_among(@marks())
  @deepest_of(too_old) else panic("every mark is dated by a grain")
}

fn Core.deepest_of(self, mark: Mark) -> Clue? {
  claim is_deepest_in(result, mark, @strips)

  var deepest: Clue? = none
  for column, strip in @strips {
    row = strip.lowest_to_date(mark) else continue
    if deepest is some(clue) and clue.row <= row { continue }
    deepest = Clue { column, row, grain: strip.found[row] }
  }

  deepest
}

spec fn is_deepest_in(found: Clue?, mark: Mark, strips: [Strip]) -> Bool {
  match found {
    some(clue) => clue.is_deepest_of(mark, strips)
    none => every strip in strips {
      every row in 0..strip.found.size { not strip.dates(mark, row) }
    }
  }
}

fn Strip.lowest_to_date(self, mark: Mark) -> Size? {
  claim if result is some(row) { @dates(mark, row) }
  claim every row in 0..(result else @found.size) { not @dates(mark, row) }

  for row, grain in @found {
    if grain.event == mark.event and @apparent_year(row) == mark.apparent_year { return row }
  }

  none
}

// Of two events that have one date, the one that was let go second counts as the later.
spec fn Mark.fell_after(self, other: Mark) -> Bool {
  @true_year > other.true_year or (@true_year == other.true_year and @event > other.event)
}

// It's the thicker, or as thick and no earlier.
spec fn Mark.comes_before(self, other: Mark) -> Bool {
  @grains > other.grains or (@grains == other.grains and not other.fell_after(self))
}

// The verdict names it, or it fell last.
spec fn Mark.needs_label(self, marks: [Mark]) -> Bool {
  (misreading_among(marks) is some((a, b)) and (self == a or self == b))
    or every other in marks { not other.fell_after(self) }
}

// The events that the chart labels, from the oldest to the newest.
pub fn labeled_among(marks: [Mark]) -> List<Mark> {
  claim result.size <= 12 and every mark in result { marks.has(mark) }
  claim if are_distinct(marks) { are_distinct(result) }
  claim every k in 1..result.size { result[k - 1].true_year <= result[k].true_year }
  claim if are_distinct(marks) {
    every mark in marks {
      if mark.needs_label(marks) { result.has(mark) }
    }
  }

  // Any other only goes without once all twelve are taken, and not for a thinner or an earlier one.
  claim every other in marks {
    if not result.has(other) {
      result.size == 12
        and every mark in result { mark.needs_label(marks) or mark.comes_before(other) }
    }
  }

  var needed = List<Mark>()
  if misreading_among(marks) is some((a, b)) { needed = [a, b] }
  last = marks.max_by(mark => (mark.true_year, mark.event)) else return []
  if not needed.has(last) { needed.push(last) }

  var others = marks.filter(mark => not needed.has(mark))
  others.sort_by(mark => (-mark.grains, -mark.true_year, -mark.event))
  spec ranked = others
  prove every later in 0..ranked.size {
    every earlier in 0..later { ranked[earlier].comes_before(ranked[later]) }
  }

  others.truncate(most_labels - needed.size)
  prove every mark in needed { mark.needs_label(marks) }
  prove if are_distinct(marks) { are_distinct(others) and are_distinct(needed) }
  prove if are_distinct(marks) { are_distinct(needed + others) }
  (needed + others).sorted_by(mark => (mark.true_year, -mark.grains))
}
