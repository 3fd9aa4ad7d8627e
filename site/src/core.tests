import ./helpers { add_rows, flat_bed, surface_core }
import ./record

// Red ash fell in the years 10 and 11, and white shell in 16 and 17. The bed is 20 rows deep.
fn layered_bed() -> Seabed {
  var bed = flat_bed(10)
  add_rows(edit bed, :red_ash, 2, event: 0)
  add_rows(edit bed, :pale_mud, 4)
  add_rows(edit bed, :white_shell, 2, event: 1)
  add_rows(edit bed, :pale_mud, 2)
  for _ in 0..20 { bed.move_front_toward(Cell { x: 50, row: 0 }) }
  bed
}

fn dates(core: Core) -> List<(Int, Int)> {
  core.marks().map(mark => (mark.true_year, mark.apparent_year))
}

test "a core of still mud tells the truth" {
  core = surface_core(layered_bed(), 50)
  expect dates(core) == [(10, 10), (16, 16)] and core.row_of(16) == 16.0
  expect core.mean_error() == 0 and mixups_among(core.marks()).is_empty()
}

test "one grain of shell that's carried below the ash turns the order round" {
  var bed = layered_bed()
  bed.let_animal_dig(:burier, [:shove(Cell { x: 50, row: 17 }, Cell { x: 50, row: 3 })])
  core = Core(bed, Cell { x: 52, row: 5 })
  expect dates(core) == [(10, 10), (16, 3)]
  expect mixups_among(core.marks()).map(mixup => (mixup.earlier.stuff, mixup.later.stuff))
    == [(:red_ash, :white_shell)]
  expect dates(Core(bed, Cell { x: 56, row: 5 })) == [(10, 10), (16, 16)]
}

test "the error is the average over all of the grains" {
  var bed = Seabed()
  for x in 0..width {
    for year in [300, 100, 200] { bed.settle(x, Grain { stuff: :pale_mud, year }) }
  }

  expect Core(bed, Cell { x: 0, row: 0 }).mean_error() == 133
}

test "a few stray grains aren't taken for an event" {
  var bed = flat_bed(5)
  for x in 0..5 { bed.settle(x, Grain { stuff: :red_ash, year: 9, event: 0 }) }
  expect Core(bed, Cell { x: 0, row: 0 }).marks().is_empty()
  bed.settle(5, Grain { stuff: :red_ash, year: 9, event: 0 })
  expect Core(bed, Cell { x: 0, row: 0 }).marks().size == 1
}

fn events_of(marks: [Mark]) -> List<Int> { marks.map(mark => mark.event) }

test "of a great many events, all are noticed, and the twelve thickest are labeled" {
  var bed = Seabed()
  for event in 0..20 {
    add_rows(edit bed, :red_ash, if event < 8 { 1 } else { 2 }, event)
  }

  marks = Core(bed, Cell { x: 0, row: 0 }).marks()
  expect events_of(marks) == List.filled_by(20, k => k)
  expect events_of(labeled_among(marks)) == List.filled_by(12, k => k + 8)
}

test "the verdict's pair and the last fall are labeled however thin, and a tie goes to the later" {
  var marks = List.filled_by(16, k => Mark {
    event: k,
    stuff: :food,
    true_year: k * 10,
    apparent_year: k * 10,
    grains: 20,
  })

  for thin in [1, 2, 15] { marks[thin].grains = 6 }
  marks[0].grains = 21
  marks[2].apparent_year = 5
  expect events_of(labeled_among(marks)) == [0, 1, 2, 7, 8, 9, 10, 11, 12, 13, 14, 15]
  expect labeled_among(marks[..12]) == marks[..12] and labeled_among([]).is_empty()
}

test "a core starts at the surface, or lower if that's where it was aimed" {
  bed = flat_bed(300)
  expect Core(bed, Cell { x: 383, row: 400 }).bottom == 170
  expect Core(bed, Cell { x: 383, row: 50 }).bottom == 40
  expect Core(bed, Cell { x: 383, row: -9 }).strips.all(strip => strip.found.size == length)
}

test "a core can be taken anywhere, even from bare rock" (cell: Cell) {
  expect Core(Seabed(), cell).mean_error() == 0
}

test "grains that land in order never mislead, however unevenly they pile up" (
  falls: List<(u8, u8, Stuff)>,
) {
  var bed = Seabed()
  for year, (x, count, stuff) in falls {
    for k in 0..Int(count % 16) {
      bed.settle((Int(x) + k / 4) % width, Grain { stuff, year, event: year / 3 })
    }
  }

  core = surface_core(bed, 0)
  expect core.mean_error() == 0 and mixups_among(core.marks()).is_empty()
}

fn place_of_clue(bed: Seabed) -> (Int, Int)? {
  surface_core(bed, 5).clue().map(clue => (Int(clue.column), Int(clue.row)))
}

// Shell of the year 9 lies in these rows of these columns, and on top of the others. Under it is
// ash of the year 5, and under that is mud whose years are given.
fn bed_with_sunken_shell(sunken: [(Int, Int, [Int; 3])]) -> Seabed {
  var bed = Seabed()
  for x in 0..width {
    (_, row, years) = sunken.first_where(own => own.0 == x) else (x, 4, [1, 1, 1])
    var grains = years.map(year => Grain { stuff: :pale_mud, year })
    grains.push(Grain { stuff: :red_ash, year: 5, event: 0 })
    grains.insert(row, Grain { stuff: :white_shell, year: 9, event: 1 })
    for grain in grains { bed.settle(x, grain) }
  }

  bed
}

test "of the grains that date the event that looks too old, the clue is the lowest, then leftmost" {
  old_mud = [1, 1, 1]
  expect place_of_clue(bed_with_sunken_shell([])) is none
  expect place_of_clue(bed_with_sunken_shell([(2, 2, old_mud), (6, 1, old_mud), (8, 1, old_mud)]))
    == (6, 1)

  // The lowest grain lies among younger mud, so it isn't the one that dates the shell.
  expect place_of_clue(bed_with_sunken_shell([(2, 0, [3, 3, 3]), (6, 2, old_mud)])) == (6, 2)

  // Here the shell only looks as old as the ash.
  expect place_of_clue(bed_with_sunken_shell([(7, 3, old_mud)])) == (7, 3)
}

test "a core keeps the records that it was taken with" {
  var bed = layered_bed()
  bed.let_animal_dig(:burier, [:shove(Cell { x: 50, row: 17 }, Cell { x: 50, row: 3 })])
  core = surface_core(bed, 50)
  bed.let_animal_dig(:lifter, [:shove(Cell { x: 50, row: 3 }, Cell { x: 50, row: 19 })])
  expect core.clue()?.grain.record == record.unmoved.with_move(:burier, -14)
}
