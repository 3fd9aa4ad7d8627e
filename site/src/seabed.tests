import ./record { Tally }

// Column 0 holds the years 0 to 5, and only its top three grains have oxygen.
fn small_bed() -> Seabed {
  var bed = Seabed()
  for year in 0..6 {
    bed.settle(0, Grain { stuff: if year == 4 { :food } else { :red_ash }, year })
  }

  for _ in 0..3 { bed.move_front_toward(Cell { x: 0, row: 0 }) }
  bed
}

fn years(grains: [Grain]) -> List<Int> { grains.map(grain => grain.year) }

fn years_in_gut(bed: Seabed, gut: GutId) -> List<Int> {
  bed.guts[gut].map(morsel => morsel.grain.year)
}

fn cell(row: Int) -> Cell { Cell { x: 0, row } }

test "a swallowed grain comes out elsewhere with its date and color" {
  var bed = small_bed()
  bed.let_animal_dig(:burier, [:swallow(7, cell(3))])
  expect years(bed.columns[0].grains) == [0, 1, 2, 4, 5] and years_in_gut(bed, 7) == [3]

  bed.let_animal_dig(:burier, [:pass(7, bed.above(9))])
  expect bed.columns[9].grains.map(grain => grain.as_fallen())
      == [Grain { stuff: :red_ash, year: 3 }]
    and bed.guts[7].is_empty()
}

test "a gut passes grains in order, and digests the food" {
  var bed = small_bed()
  bed.let_animal_dig(:burier, [:swallow(0, cell(5)), :swallow(0, cell(4)), :swallow(0, cell(3))])
  for _ in 0..3 { bed.let_animal_dig(:burier, [:pass(0, bed.above(0))]) }
  expect years(bed.columns[0].grains) == [0, 1, 2, 5, 3] and bed.guts[0].is_empty()
}

test "a shove moves a grain within a column, or to another" {
  var bed = small_bed()
  bed.let_animal_dig(:burier, [:shove(cell(3), bed.above(0))])
  expect years(bed.columns[0].grains) == [0, 1, 2, 4, 5, 3]

  bed.let_animal_dig(:burier, [:shove(cell(4), bed.above(1))])
  expect years(bed.columns[0].grains) == [0, 1, 2, 4, 3] and years(bed.columns[1].grains) == [5]
}

test "nothing is dug from or pushed into a cell that has no oxygen, or the water" {
  row = each(-1, 0, 2, 7)
  var bed = small_bed()
  bed.let_animal_dig(:burier, [:swallow(0, cell(5))])
  before = bed
  bed.let_animal_dig(:burier, [:swallow(0, cell(row)), :pass(0, cell(row))])
  bed.let_animal_dig(:burier, [:shove(cell(row), cell(3)), :shove(cell(3), cell(row))])
  expect bed.columns == before.columns and bed.guts == before.guts
}

test "two animals that go for the last grain at once don't both get it" {
  var bed = small_bed()
  bed.let_animal_dig(:burier, [:swallow(0, cell(5)), :swallow(1, cell(5))])
  expect years_in_gut(bed, 0) == [5] and bed.guts[1].is_empty()
}

test "the front moves a row at a time, and stays in the column" {
  var bed = small_bed()
  bed.move_front_toward(cell(99))
  expect bed.columns[0].front == 4
  for _ in 0..9 { bed.move_front_toward(cell(99)) }
  expect bed.columns[0].front == 6
  for _ in 0..9 { bed.move_front_toward(cell(-99)) }
  expect bed.columns[0].front == 0
}

test "several guts that work in one batch each keep their own order" {
  var bed = small_bed()
  bed.let_animal_dig(:burier, [:swallow(0, cell(5)), :swallow(1, cell(4)), :swallow(0, cell(3))])
  bed.let_animal_dig(:burier, [
    :pass(0, cell(3)), :swallow(1, cell(3)), :pass(1, cell(3)), :pass(0, cell(3)),
    :pass(1, cell(3)),
  ])
  expect years(bed.columns[0].grains) == [0, 1, 2, 5, 3] and bed.guts.all(gut => gut.is_empty())
}

// The moves and the rise that each kind has in the record of the grain in a cell.
fn tallies_at(bed: Seabed, place: Cell) -> List<(Int, Int)> {
  grain = bed.grain_at(place) else panic("the cell is empty")
  Kind.all.map(kind => (grain.record.of(kind).moves, grain.record.of(kind).rise))
}

test "a swallowing is one move, counted when the grain comes out, from the row where it went in" {
  var bed = small_bed()
  bed.let_animal_dig(:lifter, [:swallow(7, cell(5)), :swallow(7, cell(3))])
  expect bed.guts[7].all(morsel => morsel.grain.record == unmoved)

  bed.let_animal_dig(:lifter, [:pass(7, bed.above(9)), :pass(7, cell(4))])
  expect tallies_at(bed, bed.top(9)) == [(0, 0), (1, -5), (0, 0), (0, 0)]
  expect tallies_at(bed, cell(4)) == [(0, 0), (1, 1), (0, 0), (0, 0)]
}

test "a grain that comes out just where it was swallowed has still been moved" {
  var bed = small_bed()
  bed.let_animal_dig(:rambler, [:swallow(7, cell(3)), :pass(7, cell(3))])
  expect tallies_at(bed, cell(3)) == [(0, 0), (0, 0), (0, 0), (1, 0)]
}

test "each kind's moves add up apart, and the grains that only shift have none" {
  var bed = small_bed()
  bed.let_animal_dig(:burier, [:shove(cell(5), cell(3))])
  bed.let_animal_dig(:cucumber, [:swallow(0, cell(3)), :pass(0, cell(5))])
  bed.let_animal_dig(:burier, [:shove(cell(5), cell(4))])
  expect tallies_at(bed, cell(4)) == [(1, 2), (0, 0), (2, -3), (0, 0)]
  expect bed.columns[0].grains.map(grain => grain.record.last)
    == [none, none, none, none, some(Kind.burier), none]
}

test "a push counts the rows that the grain really goes, and none that leaves it in its cell" {
  var bed = small_bed()
  bed.let_animal_dig(:lifter, [:shove(cell(4), cell(4)), :shove(cell(5), bed.above(0))])
  expect bed.columns == small_bed().columns

  bed.let_animal_dig(:lifter, [:shove(cell(3), bed.above(0))])
  expect bed.columns[0].grains[5].record.of(:lifter) == Tally { moves: 1, rise: 2 }
}

test "a grain that crumbles keeps the record that it had" {
  var bed = small_bed()
  bed.let_animal_dig(:lifter, [:shove(cell(3), cell(5))])
  grain = bed.grain_at(cell(5))
  bed.crumble(cell(5), bed.above(1))
  expect bed.grain_at(bed.top(1)) == grain
}
