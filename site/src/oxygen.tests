import ./grain { Grain }
import ./helpers { flat_bed }

fn soak_for(edit oxygen: Oxygen, edit bed: Seabed, years: Size) {
  for _ in 0..years { oxygen.soak(edit bed) }
}

test "the front settles at a depth that follows the supply" {
  (supply, front) = each((100, 18), (50, 34), (10, 47), (0, 50))
  var oxygen = Oxygen(), bed = flat_bed(50, aired: 25)
  oxygen.supply = supply
  soak_for(edit oxygen, edit bed, 70)
  expect oxygen.level == supply and bed.columns.all(column => column.front == front)
}

test "with the oxygen cut off, even the top of a bump has none" {
  var oxygen = Oxygen(), bed = flat_bed(50, aired: 25)
  for year in 0..5 { bed.settle(9, Grain { stuff: :red_ash, year }) }
  oxygen.supply = 0
  soak_for(edit oxygen, edit bed, 70)
  expect bed.columns.all(column => column.front == column.height())
}

test "a heap of rotting food uses up the oxygen beneath it, and not far away" {
  var oxygen = Oxygen(), bed = flat_bed(50, aired: 32)
  for x in 90..110 {
    for year in 0..8 { bed.settle(x, Grain { stuff: :food, year }) }
  }

  soak_for(edit oxygen, edit bed, 50)
  expect oxygen.total_food() == 160
  expect bed.columns[100].front == 58 and bed.columns[200].front == 18
}
