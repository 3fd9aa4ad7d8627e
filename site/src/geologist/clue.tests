import ../core { width }
import ../helpers { layered_bed, surface_core }
import ../record
import ../seabed { Cell, Seabed }
import ./reading { Reading }

fn place_of_clue(bed: Seabed) -> (Int, Int)? {
  Reading(surface_core(bed, 5)).clue.map(clue => (Int(clue.column), Int(clue.row)))
}

// Shell of the year 9 lies in these rows of these columns, and on top of the others. Under it is
// ash of the year 5, and under that is mud whose years are given.
fn bed_with_sunken_shell(sunken: [(Int, Int, [Int; 3])]) -> Seabed {
  var bed = Seabed()
  for x in 0..width {
    (_, row, years) = sunken.first_where(own => own.0 == x) else (x, 4, [1, 1, 1])
    var grains = years.map(year => Grain { stuff: :pale_mud, year })
    grains.push(Grain { stuff: :red_ash, year: 5, event: 0 })
    grains.insert(row, Grain { stuff: :white_shell, year: 9, event: 1 })
    for grain in grains { bed.settle(x, grain) }
  }

  bed
}

test "of the grains that date the event that looks too old, the clue is the lowest, then leftmost" {
  old_mud = [1, 1, 1]
  expect place_of_clue(bed_with_sunken_shell([])) is none
  expect place_of_clue(bed_with_sunken_shell([(2, 2, old_mud), (6, 1, old_mud), (8, 1, old_mud)]))
    == (6, 1)

  // The lowest grain lies among younger mud, so it isn't the one that dates the shell.
  expect place_of_clue(bed_with_sunken_shell([(2, 0, [3, 3, 3]), (6, 2, old_mud)])) == (6, 2)

  // Here the shell only looks as old as the ash.
  expect place_of_clue(bed_with_sunken_shell([(7, 3, old_mud)])) == (7, 3)
}

test "a core keeps the records that it was taken with" {
  var bed = layered_bed()
  bed.let_animal_dig(:burier, [:shove(Cell { x: 50, row: 17 }, Cell { x: 50, row: 3 })])
  core = surface_core(bed, 50)
  bed.let_animal_dig(:lifter, [:shove(Cell { x: 50, row: 3 }, Cell { x: 50, row: 19 })])
  expect Reading(core).clue?.grain.record == record.unmoved.with_move(:burier, -14)
}
