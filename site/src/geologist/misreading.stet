// The pairs of events that the geologist doesn't rank as they fell.
import ../core { Core }
import ./dating { Mark, finds_in, marks_in }

// `later` is the event that looks too old. It fell no earlier than the other and looks no younger,
// and the two don't share both dates.
pub type Misreading { pub readonly earlier: Mark, pub readonly later: Mark }
  claim @earlier.true_year <= @later.true_year and @later.apparent_year <= @earlier.apparent_year
  claim @earlier.true_year < @later.true_year or @later.apparent_year < @earlier.apparent_year

// A mix-up is a pair that she has the wrong way round. Any other misreading is a tie in one date.
spec fn Misreading.is_mixup(self) -> Bool {
  @earlier.true_year < @later.true_year and @later.apparent_year < @earlier.apparent_year
}

pub fn mixups_among(marks: [Mark]) -> List<Misreading> {
  // Each pair that's the wrong way round is listed once, and nothing else is.
  claim every pair in result { pair.is_mixup() }
  claim every pair: Misreading {
    if pair.is_mixup() {
      result.count_of(pair) == marks.count_of(pair.earlier) * marks.count_of(pair.later)
    }
  }

  claim result.is_empty() == every a in marks {
    every b in marks {
      if a.true_year < b.true_year { a.apparent_year <= b.apparent_year }
    }
  }

  var found = List<Misreading>()
  for i, earlier in marks {
    invariant every pair: Misreading {
      if pair.is_mixup() {
        found.count_of(pair) == marks[..i].count_of(pair.earlier) * marks.count_of(pair.later)
      }
    }

    spec before = found
    for j, later in marks {
      invariant every pair: Misreading {
        if pair.is_mixup() {
          found.count_of(pair) - before.count_of(pair)
            == if pair.earlier == earlier { marks[..j].count_of(pair.later) } else { 0 }
        }
      }

      if earlier.true_year < later.true_year and later.apparent_year < earlier.apparent_year {
        found.push(Misreading { earlier, later })
      }
    }
  }

  found
}

// The pair whose apparent dates are the furthest the wrong way round.
fn worst_of(mixups: [Misreading]) -> Misreading? {
  claim (result is none) == mixups.is_empty()
  claim if result is some(worst) {
    mixups.has(worst) and every other in mixups {
      other.earlier.apparent_year - other.later.apparent_year
        <= worst.earlier.apparent_year - worst.later.apparent_year
    }
  }

  mixups.max_by(mixup => mixup.earlier.apparent_year - mixup.later.apparent_year)
}

// The pair to tell the viewer of: the worst mix-up, or else a tie.
pub fn misreading_among(marks: [Mark]) -> Misreading? {
  // The viewer is never told that all is well when it isn't, or the reverse.
  claim (result is none) == every a in marks {
    every b in marks {
      (a.true_year < b.true_year) == (a.apparent_year < b.apparent_year)
    }
  }

  claim if result is some(pair) { marks.has(pair.earlier) and marks.has(pair.later) }

  if worst_of(mixups_among(marks)) is some(worst) { return worst }
  earlier = try marks.first_where(a => marks.any(b => is_tie(a, b)))
  later = marks.first_where(b => is_tie(earlier, b)) else panic("it has a tie")
  Misreading { earlier, later }
}

fn is_tie(earlier: Mark, later: Mark) -> Bool {
  (earlier.true_year < later.true_year and later.apparent_year == earlier.apparent_year)
    or (earlier.true_year == later.true_year and later.apparent_year < earlier.apparent_year)
}

// The viewer is never told that a core reads true while any two of its events of six grains or more
// don't. This speaks of the core's grains, and not of the events that she happens to pick out.
pub proof fn is_never_wrongly_cleared(core: Core, a: Mark, b: Mark) {
  spec finds = core.strips.flat_map(finds_in)

  require a.sums_up(finds) and a.grains >= 6
  require b.sums_up(finds) and b.grains >= 6

  claim if misreading_among(marks_in(core)) is none {
    (a.true_year < b.true_year) == (a.apparent_year < b.apparent_year)
  }
}
