import ./helpers { flat_bed }

test "a core starts at the surface, or lower if that's where it was aimed" {
  bed = flat_bed(300)
  expect Core(bed, Cell { x: 383, row: 400 }).bottom == 170
  expect Core(bed, Cell { x: 383, row: 50 }).bottom == 40
  expect Core(bed, Cell { x: 383, row: -9 }).strips.all(strip => strip.found.size == length)
}
