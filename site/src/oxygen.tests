import ./grain { Grain }
import ./helpers { flat_bed }

fn soak_for(edit oxygen: Oxygen, edit bed: Seabed, years: Size) {
  for _ in 0..years { oxygen.soak(edit bed) }
}

test "the front settles at a depth that follows the supply" {
  (supply, front) = each((100, 18), (50, 34), (10, 47), (0, 50))
  var oxygen = Oxygen(), bed = flat_bed(50, aired: 25)
  oxygen.supply = supply
  soak_for(edit oxygen, edit bed, 70)
  expect oxygen.level == supply and bed.columns.all(column => column.front == front)
}

test "the oxygen reaches no deeper in a tall bed, even up to the basin's brim" {
  rows = each(33, 450, 5000)
  var oxygen = Oxygen(), bed = flat_bed(rows)
  soak_for(edit oxygen, edit bed, 70)
  expect bed.columns.all(column => column.front == rows - 32)
}

test "the front follows the broad surface, so it's further under the top of a bump" {
  var oxygen = Oxygen(), bed = flat_bed(50)
  for year in 0..10 { bed.settle(100, Grain { stuff: :red_ash, year }) }
  soak_for(edit oxygen, edit bed, 70)
  expect [90, 91, 100, 109, 110].map(x => bed.columns[x].front) == [18, 19, 19, 19, 18]
}

test "with the oxygen cut off, even the top of a bump has none" {
  var oxygen = Oxygen(), bed = flat_bed(50, aired: 25)
  for year in 0..5 { bed.settle(9, Grain { stuff: :red_ash, year }) }
  oxygen.supply = 0
  soak_for(edit oxygen, edit bed, 70)
  expect bed.columns.all(column => column.front == column.height())
}

test "a heap of rotting food uses up the oxygen beneath it, and not far away" {
  var oxygen = Oxygen(), bed = flat_bed(50, aired: 32)
  for x in 90..110 {
    for year in 0..8 { bed.settle(x, Grain { stuff: :food, year }) }
  }

  soak_for(edit oxygen, edit bed, 50)
  expect oxygen.total_food() == 160
  expect bed.columns[100].front == 58 and bed.columns[200].front == 18
}

test "too deep is measured from the broad surface, and a grain that has oxygen never is" {
  var bed = flat_bed(50)
  for year in 0..19 { bed.settle(100, Grain { stuff: :red_ash, year }) }
  expect [19, 18].map(row => exposure_at(bed, Cell { x: 100, row }))
    == [:awaiting_oxygen, :too_deep]
  expect exposure_at(flat_bed(50, aired: 40), Cell { x: 100, row: 10 }) == :within_reach
}
