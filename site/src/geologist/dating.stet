// How the geologist dates a core's grains and events. She knows exactly how fast the mud built up,
// so she would date every grain correctly from its depth, if nothing had moved.
import ../core { Core, Strip, are_in_order, width }
import ../grain { Grain, Stuff }

// An event needs this many grains in the core to be noticed.
const fewest_grains = 6

// A grain, with the date that the true order has in the same row.
pub spec data Find { grain: Grain, apparent_year: Int }

pub spec fn finds_in(strip: Strip) -> [Find] {
  range_list(0, strip.found.size)
    .map(row => Find { grain: strip.found[row], apparent_year: strip.fallen[row].year })
}

spec fn years_out_by(find: Find) -> Int { (find.apparent_year - find.grain.year).abs() }

// How many years the geologist's date for a grain is out by, on average.
pub fn mean_error(core: Core) -> Int {
  spec grains = core.strips.sum(strip => strip.found.size)
  spec years_out = core.strips.sum(strip => finds_in(strip).sum(years_out_by))
  claim result == if grains == 0 { 0 } else { years_out / grains }

  var total = 0
  for k, strip in core.strips {
    spec earlier_strips = core.strips[..k].sum(earlier => finds_in(earlier).sum(years_out_by))

    invariant total == earlier_strips

    for row, grain in strip.found {
      invariant total == earlier_strips + finds_in(strip)[..row].sum(years_out_by)

      total += (strip.apparent_year(row) - grain.year).abs()
    }
  }

  total / max(core.strips.sum(strip => strip.found.size), 1)
}

// The row at which a year begins in the true order, averaged across the core.
pub fn row_of(core: Core, year: Int) -> F64 {
  F64(core.strips.sum(strip => strip.fallen.count(grain => grain.year < year))) / F64(width)
}

// An event, as the core shows it. Like a real geologist, she dates it by its deepest grain.
pub data Mark { key event: Int, stuff: Stuff, true_year: Int, apparent_year: Int, grains: Int }

spec fn thickness(finds: [Find], event: Int) -> Int {
  finds.count(find => find.grain.event == event)
}

// The mark counts its event's grains, and has their color and the earliest of their dates.
pub spec fn Mark.sums_up(self, finds: [Find]) -> Bool {
  @grains == thickness(finds, @event)
    and (any find in finds { find.grain.event == @event and find.grain.stuff == @stuff })
    and (any find in finds { find.grain.event == @event and find.grain.year == @true_year })
    and (any find in finds {
      find.grain.event == @event and find.apparent_year == @apparent_year
    })
    and every find in finds {
      if find.grain.event == @event {
        @true_year <= find.grain.year and @apparent_year <= find.apparent_year
      }
    }
}

spec fn tallies(marks: Map<Int, Mark>, finds: [Find]) -> Bool {
  (every event, mark in marks { mark.event == event and mark.sums_up(finds) })
    and every event: Int { marks.has(event) or thickness(finds, event) == 0 }
}

// The events that can be seen in the core, from the oldest to the newest.
pub fn marks_in(core: Core) -> List<Mark> {
  spec finds = core.strips.flat_map(finds_in)
  claim every mark in result { mark.sums_up(finds) and mark.grains >= 6 }
  claim are_distinct(result)
  claim every k in 1..result.size { result[k - 1].true_year <= result[k].true_year }

  // No event of six grains or more is left out.
  claim every event: Int {
    if thickness(finds, event) >= 6 {
      any mark in result { mark.event == event }
    }
  }

  // Grains that lie in the order they fell never mislead her. A heap that crumbles can upset that
  // order, even with no animal or stick.
  claim if every strip in core.strips { are_in_order(strip.found) } {
    every mark in result { mark.apparent_year == mark.true_year }
  }

  prove if every strip in core.strips { are_in_order(strip.found) } {
    every find in finds { find.apparent_year == find.grain.year }
  }

  tally = tally_of(core)
  noticed = tally.values().filter(mark => mark.grains >= fewest_grains)
  prove every event: Int {
    if thickness(finds, event) >= 6 { tally.has(event) and tally.values().has(tally[event]) }
  }

  noticed.sorted_by(mark => (mark.true_year, -mark.grains))
}

pub spec fn are_distinct(marks: [Mark]) -> Bool {
  every later in 0..marks.size {
    every earlier in 0..later { marks[earlier].event != marks[later].event }
  }
}

// A mark for every event that has a grain in the core.
fn tally_of(core: Core) -> Map<Int, Mark> {
  claim tallies(result, core.strips.flat_map(finds_in))

  var marks = Map<Int, Mark>()
  for k, strip in core.strips {
    spec earlier_strips = core.strips[..k].flat_map(finds_in)

    invariant tallies(marks, earlier_strips)

    for row, grain in strip.found {
      spec done = earlier_strips + finds_in(strip)[..row]

      invariant tallies(marks, done)

      add_grain(edit marks, grain, strip.apparent_year(row), proof_only(done))
    }
  }

  marks
}

fn add_grain(
  edit marks: Map<Int, Mark>,
  grain: Grain,
  apparent_year: Int,
  done: ProofOnly<List<Find>>,
) {
  proved require tallies(marks, done)
  claim tallies(marks, done + [Find { grain, apparent_year }])

  event = grain.event else return
  first = Mark { event, stuff: grain.stuff, true_year: grain.year, apparent_year, grains: 0 }
  edit mark = marks.get_or_insert(event, first)
  mark.true_year = min(mark.true_year, grain.year)
  mark.apparent_year = min(mark.apparent_year, apparent_year)
  mark.grains += 1
}
