import ./helpers { add_rows, count_in_bed, flat_bed }

fn live(edit cucumber: Cucumber, edit bed: Seabed, seconds: Size, is_welcome: Bool = true) {
  oxygen = Oxygen()
  for _ in 0..seconds * 20 {
    bed.let_animal_dig(:cucumber, cucumber.step(bed, oxygen, is_welcome, 0.05))
    expect cucumber.presence == :away or 0 < cucumber.at.x < F32(width)
  }
}

test "a sea cucumber eats the food off the surface, and puts back every grain of mud" {
  var cucumber = Cucumber(:sea_pig, 0, 1), bed = flat_bed(30, aired: 20)
  add_rows(edit bed, :food, 1)
  live(edit cucumber, edit bed, 60)
  expect cucumber.presence == :feeding and not bed.guts[0].is_empty()

  live(edit cucumber, edit bed, 20, is_welcome: false)
  expect cucumber.presence == :away
  expect count_in_bed(bed, :food) < width - 80 and count_in_bed(bed, :pale_mud) == 30 * width
  expect bed.columns.any(column => column.height() > 33)
}

test "it turns at the walls, and finds nothing to swallow where there's no oxygen" {
  var cucumber = Cucumber(:sail_tail, 0, each(1..4)), bed = flat_bed(30)
  live(edit cucumber, edit bed, 200)
  expect bed.columns == flat_bed(30).columns
}

test "one that's sent away and called back, again and again, doesn't swim out through a wall" {
  var cucumber = Cucumber(:sea_pig, 0, 1), bed = flat_bed(30)
  for _ in 0..30 {
    live(edit cucumber, edit bed, 5)
    live(edit cucumber, edit bed, 5, is_welcome: false)
  }
}
