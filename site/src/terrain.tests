import ./grain { Grain }
import ./helpers { flat_bed }

fn with_tower(take bed: Seabed) -> Seabed {
  for year in 0..6 { bed.settle(50, Grain { stuff: :red_ash, year }) }
  bed
}

test "a grain rolls off a tower, and stays put on the flat" {
  bed = with_tower(flat_bed(10))
  expect resting_place(bed, 50) == 51 and resting_place(bed, 200) == 200
}

test "a tower crumbles" {
  var bed = with_tower(flat_bed(10, aired: 8))
  for _ in 0..10 { slump(edit bed) }
  expect bed.columns[50].height() == 11
}

test "a tower that has no oxygen stays exactly as it was left" {
  var bed = with_tower(flat_bed(10))
  slump(edit bed)
  expect bed.columns[50].height() == 16
}

test "heights are averaged up to the walls" {
  bed = with_tower(flat_bed(10))
  expect height_near(bed, 50.5, radius: 1) == 12 and height_near(bed, -7) == 10
}

test "a place is in the cell that covers it, or else in the nearest column" {
  expect cell_at(shading.vec2(7.9, 4999.9)) == Cell { x: 7, row: 4999 }
  expect cell_at(shading.vec2(-3, -0.1)) == Cell { x: 0, row: -1 }
  expect cell_at(shading.vec2(900, 0)) == Cell { x: 383, row: 0 }
}
