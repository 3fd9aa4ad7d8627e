import ../grain { Grain }
import ../helpers { flat_bed, surface_core }
import ../seabed { Cell, Seabed }

test "a young grain that lies at the bottom is drawn there as found, and on top as it fell" {
  var bed = Seabed()
  for x in 0..core.width {
    bed.settle(x, Grain { stuff: if x == 2 { :red_ash } else { :dark_mud }, year: 9 })
    for year in 0..4 { bed.settle(x, Grain { stuff: :pale_mud, year }) }
  }

  sample = Core(bed, Cell { x: 0, row: 0 })
  expect squares(sample, :red_ash, true) == "M6 390h3v-3h-3z"
  expect squares(sample, :red_ash, false) == "M6 378h3v-3h-3z"
  expect y_of(sample, 0) == 388.5 and y_of(sample, 9) == 376.5
}

test "labels stay where they're wanted, unless they'd overlap or leave the chart" {
  expect spread([]).is_empty() and spread([300.0, 100.0]) == [300.0, 100.0]
  expect spread([200.0, 200.0, 195.0]) == [200.0, 186.0, 172.0]
  expect spread([5.0, 4.0, 3.0]) == [28.0, 14.0, 0.0]
}

test "the scale counts rows down from the bed's surface, even for a core that starts lower" {
  from_surface = ticks(surface_core(flat_bed(300), 0))
  expect from_surface == [(0, 0), (20, 60), (40, 120), (60, 180), (80, 240), (100, 300), (120, 360)]

  // This one holds rows 45 to 174, and the top of the last is 125 rows down.
  deep = ticks(Core(flat_bed(300), Cell { x: 0, row: 55 }))
  expect deep == [(140, 45), (160, 105), (180, 165), (200, 225), (220, 285), (240, 345)]
  expect ticks(Core(flat_bed(20), Cell { x: 0, row: 0 })) == [(0, 330), (20, 390)]
}
