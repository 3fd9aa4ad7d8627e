import ./helpers { add_rows, flat_bed, surface_core }
import ./history
import ./seabed { ColumnId }

// In each of these columns, a grain of shell has been pushed under the ash that fell before it.
fn bed_mixed_up_at(columns: [ColumnId]) -> Seabed {
  var bed = flat_bed(4)
  add_rows(edit bed, :red_ash, 1, event: 0)
  add_rows(edit bed, :white_shell, 1, event: 1)
  for x in columns {
    for _ in 0..6 { bed.move_front_toward(Cell { x, row: 0 }) }
    bed.let_animal_dig(:burier, [:shove(bed.top(x), Cell { x, row: 0 })])
  }

  bed
}

fn middle_after(bed: Seabed, middle: ColumnId) -> Int? {
  next_mixup(bed, surface_core(bed, middle)).map(next => next.left + 5)
}

test "the search goes right, past the present core's columns, and then round from the left wall" {
  bed = bed_mixed_up_at([0, 100, 106, 383])
  expect middle_after(bed, 50) == 95 and middle_after(bed, 95) == 106
  expect middle_after(bed, 101) == 378 and middle_after(bed, 378) == 5
}

test "a mix-up in the present core's own columns isn't another, and one just beside it is" {
  expect middle_after(bed_mixed_up_at([]), 100) is none
  expect middle_after(bed_mixed_up_at([95, 105]), 100) is none
  expect middle_after(bed_mixed_up_at([94]), 100) == 89
  expect middle_after(bed_mixed_up_at([106]), 100) == 111
}

test "the opening sea's mix-ups come in order" {
  set_time_limit(2m)
  bed = history.world_today(1).bed
  expect [192, 203, 214, 369].map(x => middle_after(bed, x) else -1) == [203, 214, 249, 11]
}
