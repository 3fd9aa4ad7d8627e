import ../helpers { add_rows, flat_bed, layered_bed, surface_core }
import ../seabed { Cell, Seabed }
import ./misreading { mixups_among }

fn dates(core: Core) -> List<(Int, Int)> {
  marks_in(core).map(mark => (mark.true_year, mark.apparent_year))
}

test "a core of still mud tells the truth" {
  core = surface_core(layered_bed(), 50)
  expect dates(core) == [(10, 10), (16, 16)] and row_of(core, 16) == 16.0
  expect mean_error(core) == 0 and mixups_among(marks_in(core)).is_empty()
}

test "one grain of shell that's carried below the ash turns the order round" {
  var bed = layered_bed()
  bed.let_animal_dig(:burier, [:shove(Cell { x: 50, row: 17 }, Cell { x: 50, row: 3 })])
  core = Core(bed, Cell { x: 52, row: 5 })
  expect dates(core) == [(10, 10), (16, 3)]
  expect mixups_among(marks_in(core)).map(mixup => (mixup.earlier.stuff, mixup.later.stuff))
    == [(:red_ash, :white_shell)]
  expect dates(Core(bed, Cell { x: 56, row: 5 })) == [(10, 10), (16, 16)]
}

test "the error is the average over all of the grains" {
  var bed = Seabed()
  for x in 0..width {
    for year in [300, 100, 200] { bed.settle(x, Grain { stuff: :pale_mud, year }) }
  }

  expect mean_error(Core(bed, Cell { x: 0, row: 0 })) == 133
}

test "a few stray grains aren't taken for an event" {
  var bed = flat_bed(5)
  for x in 0..5 { bed.settle(x, Grain { stuff: :red_ash, year: 9, event: 0 }) }
  expect marks_in(Core(bed, Cell { x: 0, row: 0 })).is_empty()
  bed.settle(5, Grain { stuff: :red_ash, year: 9, event: 0 })
  expect marks_in(Core(bed, Cell { x: 0, row: 0 })).size == 1
}

test "a core can be taken anywhere, even from bare rock" (cell: Cell) {
  expect mean_error(Core(Seabed(), cell)) == 0
}

test "grains that land in order never mislead, however unevenly they pile up" (
  falls: List<(u8, u8, Stuff)>,
) {
  var bed = Seabed()
  for year, (x, count, stuff) in falls {
    for k in 0..Int(count % 16) {
      bed.settle((Int(x) + k / 4) % width, Grain { stuff, year, event: year / 3 })
    }
  }

  core = surface_core(bed, 0)
  expect mean_error(core) == 0 and mixups_among(marks_in(core)).is_empty()
}
