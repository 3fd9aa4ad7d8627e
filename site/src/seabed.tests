// Column 0 holds the years 0 to 5, and only its top three grains have oxygen.
fn small_bed() -> Seabed {
  var bed = Seabed()
  for year in 0..6 {
    bed.settle(0, Grain { stuff: if year == 4 { :food } else { :red_ash }, year })
  }

  for _ in 0..3 { bed.move_front_toward(Cell { x: 0, row: 0 }) }
  bed
}

fn years(grains: [Grain]) -> List<Int> { grains.map(grain => grain.year) }

fn cell(row: Int) -> Cell { Cell { x: 0, row } }

test "a swallowed grain comes out elsewhere with its date and color" {
  var bed = small_bed()
  bed.stir([:swallow(7, cell(3))])
  expect years(bed.columns[0].grains) == [0, 1, 2, 4, 5] and years(bed.guts[7]) == [3]

  bed.stir([:pass(7, bed.above(9))])
  expect bed.columns[9].grains == [Grain { stuff: :red_ash, year: 3 }] and bed.guts[7].is_empty()
}

test "a gut passes grains in order, and digests the food" {
  var bed = small_bed()
  bed.stir([:swallow(0, cell(5)), :swallow(0, cell(4)), :swallow(0, cell(3))])
  for _ in 0..3 { bed.stir([:pass(0, bed.above(0))]) }
  expect years(bed.columns[0].grains) == [0, 1, 2, 5, 3] and bed.guts[0].is_empty()
}

test "a shove moves a grain within a column, or to another" {
  var bed = small_bed()
  bed.stir([:shove(cell(3), bed.above(0))])
  expect years(bed.columns[0].grains) == [0, 1, 2, 4, 5, 3]

  bed.stir([:shove(cell(4), bed.above(1))])
  expect years(bed.columns[0].grains) == [0, 1, 2, 4, 3] and years(bed.columns[1].grains) == [5]
}

test "nothing is dug from or pushed into a cell that has no oxygen, or the water" {
  row = each(-1, 0, 2, 7)
  var bed = small_bed()
  bed.stir([:swallow(0, cell(5))])
  before = bed
  bed.stir([:swallow(0, cell(row)), :pass(0, cell(row))])
  bed.stir([:shove(cell(row), cell(3)), :shove(cell(3), cell(row))])
  expect bed.columns == before.columns and bed.guts == before.guts
}

test "two animals that go for the last grain at once don't both get it" {
  var bed = small_bed()
  bed.stir([:swallow(0, cell(5)), :swallow(1, cell(5))])
  expect years(bed.guts[0]) == [5] and bed.guts[1].is_empty()
}

test "the front moves a row at a time, and stays in the column" {
  var bed = small_bed()
  bed.move_front_toward(cell(99))
  expect bed.columns[0].front == 4
  for _ in 0..9 { bed.move_front_toward(cell(99)) }
  expect bed.columns[0].front == 6
  for _ in 0..9 { bed.move_front_toward(cell(-99)) }
  expect bed.columns[0].front == 0
}

test "several guts that work in one batch each keep their own order" {
  var bed = small_bed()
  bed.stir([:swallow(0, cell(5)), :swallow(1, cell(4)), :swallow(0, cell(3))])
  bed.stir([
    :pass(0, cell(3)), :swallow(1, cell(3)), :pass(1, cell(3)), :pass(0, cell(3)),
    :pass(1, cell(3)),
  ])
  expect years(bed.columns[0].grains) == [0, 1, 2, 5, 3] and bed.guts.all(gut => gut.is_empty())
}
