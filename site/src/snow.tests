import ./helpers { count_in_bed, flat_bed }

fn sink_all(edit snow: Snow, edit bed: Seabed, year: Int) {
  while not snow.flakes.is_empty() { snow.sink(edit bed, 0.1, year) }
}

test "a blanket settles as a crisp layer, dated when it lands" {
  var snow = Snow(1), bed = flat_bed(5)
  snow.blanket(:red_ash, 7, 4, bed, 5)
  sink_all(edit snow, edit bed, 1234)

  expect count_in_bed(bed, :red_ash) == 4 * width
  for column in bed.columns {
    expect 8 <= column.height() <= 11
    expect column.grains[5..].all(grain => grain.year == 1234 and grain.event == 7)
  }
}

test "every sprinkled grain lands, even if it's thrown outside the sea or into the mud" {
  var snow = Snow(1), bed = flat_bed(20)
  snow.sprinkle(:food, 0, each(vec2(100, 60), vec2(-500, 60), vec2(900, 60), vec2(100, -9)), 300)
  sink_all(edit snow, edit bed, 0)
  expect count_in_bed(bed, :food) == 300
}

test "a handful lands under the place where it was thrown" {
  var snow = Snow(1), bed = flat_bed(5)
  snow.sprinkle(:white_shell, 0, vec2(100, 60), 300)
  sink_all(edit snow, edit bed, 0)
  expect bed.columns[100].height() > 8
  expect bed.columns[..60].all(column => column.height() == 5)
  expect bed.columns[140..].all(column => column.height() == 5)
}

test "the everyday mud falls in pale and dark stripes" {
  var snow = Snow(1), bed = flat_bed(0)
  for year in 0..400 {
    snow.shed_mud(0.1, ceiling(bed, terrain.mean_height(bed)))
    snow.sink(edit bed, 0.1, year)
  }

  pale_counts =
    List.filled_by(18, row => bed.columns.count(column => column.grains[row].stuff == :pale_mud))
  expect pale_counts.count(count => count > width * 3 / 4) >= 6
  expect pale_counts.count(count => count < width / 4) >= 6
}
