import ./grain { Stuff }
import ./helpers { add_rows, count_in_bed, flat_bed }
import ./seabed { Cell }

// Rows 10 to 27 are blue and rows 28 to 39 are red. Only those have oxygen.
fn blue_under_red() -> Seabed {
  var bed = flat_bed(10, aired: 0)
  add_rows(edit bed, :blue_ash, 18)
  add_rows(edit bed, :red_ash, 12)
  for x in 0..width {
    for _ in 0..30 { bed.move_front_toward(Cell { x, row: 10 }) }
  }

  bed
}

fn live(edit worm: Worm, edit bed: Seabed, seconds: Size, is_welcome: Bool = true) {
  oxygen = Oxygen()
  for _ in 0..seconds * 20 {
    bed.let_animal_dig(worm.habit.kind, worm.step(bed, oxygen, is_welcome, 0.05))
    terrain.slump(edit bed)
    expect worm.presence == :away or worm.head.y >= F32(bed.columns[column_at(worm.head.x)].front)
  }
}

fn count_in_rows(bed: Seabed, stuff: Stuff, from: Size, to: Size) -> Int {
  bed.columns.sum(
    column => column.grains[from..min(to, column.height())].count(grain => grain.stuff == stuff)
  )
}

test "a lifter carries deep grains to the surface" {
  var worm = Worm(:lifter, 0, 1), bed = blue_under_red()
  while not worm.is_laden { live(edit worm, edit bed, 1) }
  expect bed.guts[0].all(morsel => morsel.grain.stuff == :blue_ash)

  live(edit worm, edit bed, 45)
  expect bed.columns.count(column => column.grains.last()?.stuff == :blue_ash) > 25
}

test "a burier carries surface grains deep down" {
  var worm = Worm(:burier, 0, 1), bed = blue_under_red()
  while not worm.is_laden { live(edit worm, edit bed, 1) }
  expect bed.guts[0].all(morsel => morsel.grain.stuff == :red_ash)

  live(edit worm, edit bed, 45)
  expect count_in_rows(bed, :red_ash, 10, 21) > 60
}

test "a rambler carries grains sideways" {
  var worm = Worm(:rambler, 0, 1), bed = blue_under_red(), carried = 0
  live(edit worm, edit bed, 60)
  for x, column in bed.columns {
    carried += column.grains.count(grain => 8 < (x - Int(grain.shade)).floor_mod(256) < 248)
  }

  expect carried > 500
}

test "a worm that leaves puts back every grain, and comes back when it's welcome" {
  var worm = Worm(each(Habit.lifter, Habit.burier, Habit.rambler), 0, each(1..4))
  var bed = blue_under_red()
  live(edit worm, edit bed, 30)
  live(edit worm, edit bed, 25, is_welcome: false)
  expect worm.presence == :away
  expect count_in_bed(bed, :red_ash) == 12 * width and count_in_bed(bed, :blue_ash) == 18 * width

  live(edit worm, edit bed, 15)
  expect worm.presence == :feeding
}
