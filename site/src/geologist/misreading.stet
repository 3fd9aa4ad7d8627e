// The pairs of events that the geologist doesn't rank as they fell.
import ../core { Core }
import ./dating { Mark, finds_in, marks_in }

// Two events that the geologist has the wrong way round.
pub type Mixup { pub readonly earlier: Mark, pub readonly later: Mark }
  claim @earlier.true_year < @later.true_year and @later.apparent_year < @earlier.apparent_year

pub fn mixups_among(marks: [Mark]) -> List<Mixup> {
  // Each pair that's the wrong way round is listed once, and nothing else is.
  claim every mixup: Mixup {
    result.count_of(mixup) == marks.count_of(mixup.earlier) * marks.count_of(mixup.later)
  }

  claim result.is_empty() == every a in marks {
    every b in marks {
      if a.true_year < b.true_year { a.apparent_year <= b.apparent_year }
    }
  }

  var found = List<Mixup>()
  for i, earlier in marks {
    invariant every mixup: Mixup {
      found.count_of(mixup) == marks[..i].count_of(mixup.earlier) * marks.count_of(mixup.later)
    }

    spec before = found
    for j, later in marks {
      invariant every mixup: Mixup {
        found.count_of(mixup) - before.count_of(mixup)
          == if mixup.earlier == earlier { marks[..j].count_of(mixup.later) } else { 0 }
      }

      if earlier.true_year < later.true_year and later.apparent_year < earlier.apparent_year {
        found.push(Mixup { earlier, later })
      }
    }
  }

  found
}

// The pair whose apparent dates are the furthest the wrong way round.
pub fn worst_of(mixups: [Mixup]) -> Mixup? {
  claim (result is none) == mixups.is_empty()
  claim if result is some(worst) {
    mixups.has(worst) and every other in mixups {
      other.earlier.apparent_year - other.later.apparent_year
        <= worst.earlier.apparent_year - worst.later.apparent_year
    }
  }

  mixups.max_by(mixup => mixup.earlier.apparent_year - mixup.later.apparent_year)
}

// The pair to tell the viewer of: the worst mix-up, or else two events that share one of their
// dates and not the other. The second fell no earlier than the first, and looks no younger.
pub fn misreading_among(marks: [Mark]) -> (Mark, Mark)? {
  // The viewer is never told that all is well when it isn't, or the reverse.
  claim (result is none) == every a in marks {
    every b in marks {
      (a.true_year < b.true_year) == (a.apparent_year < b.apparent_year)
    }
  }

  claim if result is some((a, b)) {
    marks.has(a)
      and marks.has(b)
      and a.true_year <= b.true_year
      and b.apparent_year <= a.apparent_year
      and (a.true_year < b.true_year or b.apparent_year < a.apparent_year)
  }

  if worst_of(mixups_among(marks)) is some(worst) { return (worst.earlier, worst.later) }
  earlier = try marks.first_where(a => marks.any(b => is_tie(a, b)))
  later = marks.first_where(b => is_tie(earlier, b)) else panic("it has a tie")
  (earlier, later)
}

fn is_tie(earlier: Mark, later: Mark) -> Bool {
  (earlier.true_year < later.true_year and later.apparent_year == earlier.apparent_year)
    or (earlier.true_year == later.true_year and later.apparent_year < earlier.apparent_year)
}

// The viewer is never told that a core reads true while any two of its events of six grains or more
// don't. This speaks of the core's grains, and not of the events that she happens to pick out.
pub proof fn is_never_wrongly_cleared(core: Core, a: Mark, b: Mark) {
  spec finds = core.strips.flat_map(finds_in)

  require a.sums_up(finds) and a.grains >= 6
  require b.sums_up(finds) and b.grains >= 6

  claim if misreading_among(marks_in(core)) is none {
    (a.true_year < b.true_year) == (a.apparent_year < b.apparent_year)
  }
}
