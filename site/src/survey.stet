// The search along the bed for a core that misleads.
import ./core { Core }
import ./geologist/dating { marks_in }
import ./geologist/misreading { mixups_among }
import ./seabed { Cell, Seabed }
import ./terrain

// A core's leftmost column can be any of this many.
const places = seabed.width - core.width + 1

type Left = Int where 0 <= it < places

fn core_from_surface(bed: Seabed, left: Left) -> Core {
  claim result.left == left
  claim every k, strip in result.strips {
    result.bottom + strip.found.size >= bed.columns[left + k].height()
  }

  Core(bed, Cell { x: left + core.width / 2, row: terrain.peak(bed) })
}

// The core from the surface there has a swapped pair, and shares no column with the present one.
spec fn is_another_mixup(bed: Seabed, present: Core, left: Left) -> Bool {
  (left + 11 <= present.left or present.left + 11 <= left)
    and not mixups_among(marks_in(core_from_surface(bed, left))).is_empty()
}

// The search goes right, and then round from the left wall.
spec fn comes_sooner(present: Core, left: Int, other: Int) -> Bool {
  if (left > present.left) == (other > present.left) { left < other } else { left > present.left }
}

pub fn next_mixup(bed: Seabed, present: Core) -> Core? {
  claim match result {
    none => every left in 0..places { not is_another_mixup(bed, present, left) }
    some(next) => next.left < places
      and next == core_from_surface(bed, next.left)
      and is_another_mixup(bed, present, next.left)
      and every left in 0..places {
        if comes_sooner(present, left, next.left) { not is_another_mixup(bed, present, left) }
      }
  }

  if first_mixup(bed, present.left + core.width, places) is some(next) { return next }
  first_mixup(bed, 0, present.left - core.width + 1)
}

fn first_mixup(bed: Seabed, from: Size, to: Int) -> Core? {
  require to <= places

  for left in from..to {
    sample = core_from_surface(bed, left)
    if not mixups_among(marks_in(sample)).is_empty() { return sample }
  }

  none
}
