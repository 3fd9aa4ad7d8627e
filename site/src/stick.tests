import ./core { Core }
import ./grain { Grain, Stuff }
import ./helpers { flat_bed, surface_core, swaps_of_last_two }
import ./history
import ./record { Kind, unmoved }
import ./seabed { ColumnId }
import ./world { World }

fn cells_in(bed: Seabed) -> List<Cell> {
  List
    .filled_by(width, x => List.filled_by(bed.columns[x].height(), row => Cell { x, row }))
    .flat_map(cells => cells)
}

fn is_near(cell: Cell, middle: Cell) -> Bool {
  (cell.x - middle.x).pow(2) + (cell.row - middle.row).pow(2) <= 25
}

fn grains_near(bed: Seabed, middle: Cell) -> List<Grain> {
  cells_in(bed).filter(cell => is_near(cell, middle)).filter_map(cell => bed.grain_at(cell))
}

fn counts_of(grains: [Grain], stuffs: [Stuff]) -> List<Int> {
  stuffs.map(stuff => grains.count(grain => grain.stuff == stuff))
}

fn changed_cells(bed: Seabed, before: Seabed) -> List<Cell> {
  cells_in(before).filter(cell => bed.grain_at(cell) != before.grain_at(cell))
}

fn heights(bed: Seabed) -> List<Int> { bed.columns.map(column => column.height()) }

// Presses once, checks that the ring's grains were only rearranged, and returns them.
fn press(edit world: World, middle: Cell) -> List<Grain> {
  before = world
  world.stir_with_stick([middle])
  (was, now) = (grains_near(before.bed, middle), grains_near(world.bed, middle))
  expect heights(world.bed) == heights(before.bed)
  expect was.all(grain => now.count(other => other == grain) == was.count(other => other == grain))

  changed = changed_cells(world.bed, before.bed)
  expect changed.all(cell => is_near(cell, middle)) and changed.size >= was.size * 3 / 4
  expect world.year == 2250 and world.snow.flakes == before.snow.flakes
  now
}

fn drag(edit world: World, from: Cell, to: Cell) {
  world.stir_with_stick([from] + path_between(from, to))
}

test "a press mixes the 81 grains in the ring, and nothing else" {
  set_time_limit(2m)
  var world = history.world_today(1)
  grains = press(edit world, Cell { x: 170, row: 145 })
  expect grains.size == 81 and grains.any(grain => grain.record != unmoved)
  expect counts_of(grains, [:pink_shell, :red_ash, :violet_ash]) == [20, 8, 2]
  expect counts_of(grains, [:pale_mud, :dark_mud]).sum() == 51
}

test "a press takes in no water, and doesn't reach round the walls" {
  set_time_limit(2m)
  var world = history.world_today(1)
  at_surface = press(edit world, Cell { x: 192, row: 165 })
  expect at_surface.size == 52 and counts_of(at_surface, [:blue_ash, :dark_mud]) == [40, 12]
  expect press(edit world, Cell { x: 0, row: 155 }).size == 46
  expect press(edit world, Cell { x: 383, row: 155 }).size == 46
  expect press(edit world, Cell { x: 170, row: 190 }).is_empty()
  expect press(edit world, Cell { x: 170, row: -20 }).is_empty()
}

test "a drag changes every column on its way, and nothing beyond the ring" {
  set_time_limit(2m)
  var world = history.world_today(1)
  before = world.bed
  drag(edit world, Cell { x: 100, row: 155 }, Cell { x: 250, row: 155 })
  changed = changed_cells(world.bed, before)
  for x in 100..=250 { expect changed.any(cell => cell.x == x) }
  expect changed.all(cell => 95 <= cell.x <= 255 and 150 <= cell.row <= 160)
}

test "the stick stops where the oxygen does" {
  before = flat_bed(100, aired: 32)
  var bed = copy before, stick = Stick(1)
  for row in 0..=62 { stick.stir(edit bed, Cell { x: 50, row }) }
  expect bed.columns == before.columns

  // Row 68 is the lowest that has oxygen.
  expect [-6, -5, 72, 73, 200].map(row => meets_airless_mud(bed, Cell { x: 50, row }))
    == [false, true, true, false, false]
  stick.stir(edit bed, Cell { x: 50, row: 68 })
  expect changed_cells(bed, before).map(cell => cell.row).min() == 68
}

fn is_core_stick_stirred(bed: Seabed, row: Int) -> Bool {
  Core(bed, Cell { x: 50, row }).is_stick_stirred
}

test "a cell stays stirred once it's buried, and only a core that reaches it takes it in" {
  // Rows 155 to 165 are stirred.
  var bed = flat_bed(170, aired: 32), stick = Stick(1)
  stick.stir(edit bed, Cell { x: 50, row: 160 })
  expect surface_core(bed, 50).is_stick_stirred
  expect [35, 36].map(row => is_core_stick_stirred(bed, row)) == [false, true]

  helpers.add_rows(edit bed, :pale_mud, 125)
  expect surface_core(bed, 50).is_stick_stirred
  helpers.add_rows(edit bed, :pale_mud, 1)
  expect not surface_core(bed, 50).is_stick_stirred and is_core_stick_stirred(bed, 160)
}

test "a lone grain in the ring counts as stirred, and the water that later fills with mud doesn't" {
  var bed = flat_bed(100, aired: 32), stick = Stick(1)
  stick.stir(edit bed, Cell { x: 50, row: 104 })
  helpers.add_rows(edit bed, :pale_mud, 20)
  expect cells_in(bed).filter(cell => bed.is_stick_stirred_at(cell)) == [Cell { x: 50, row: 99 }]
}

test "a grain can end up in any cell of the ring, and in each about as often" {
  (before, middle) = (flat_bed(20, aired: 20), Cell { x: 50, row: 10 })
  cells = cells_in(before).filter(cell => is_near(cell, middle))
  var bed = copy before, stick = Stick(1), landings = List.filled(81, 0)
  for _ in 0..4050 {
    grain = bed.grain_at(cells[0])
    stick.stir(edit bed, middle)
    landings[cells.find_where(cell => bed.grain_at(cell) == grain) else panic("it's there")] += 1
  }

  expect landings.all(count => 25 < count < 75)
}

test "a path has no gaps, ends where it should, and keeps to the straight line" (
  from: (ColumnId, i8),
  to: (ColumnId, i8),
) {
  (start, end) = (Cell { x: from.0, row: from.1 }, Cell { x: to.0, row: to.1 })
  path = [start] + path_between(start, end)
  (across, up) = (end.x - start.x, end.row - start.row)
  expect path.last() == end
  for k in 1..path.size {
    expect max((path[k].x - path[k - 1].x).abs(), (path[k].row - path[k - 1].row).abs()) == 1

    // It's within half a cell of the line.
    off_line = (path[k].x - start.x) * up - (path[k].row - start.row) * across
    expect 2 * off_line.abs() <= max(across.abs(), up.abs())
  }
}

test "a drag through two crisp layers misleads the geologist, and no animal is blamed" {
  set_time_limit(2m)
  var world = history.world_today(1)
  for kind in Kind.all { world.switch_animals(kind, false) }
  world.pass_years(200)
  world.drop_layer(:ash)
  world.pass_years(30)
  world.drop_layer(:shell)
  world.pass_years(100)
  expect swaps_of_last_two(world).is_empty()

  drag(edit world, Cell { x: 100, row: 186 }, Cell { x: 250, row: 186 })
  swaps = swaps_of_last_two(world)
  expect not swaps.is_empty() and swaps.all(x => 90 <= x <= 260)

  layers = world.bed.columns
    .flat_map(column => column.grains)
    .filter(grain => grain.event is not none and grain.year >= 2450)
  expect layers.size == (4 + 3) * width and layers.all(grain => grain.record == unmoved)
}
