// All that the geologist makes of one core, worked out once for the panel and its chart.
import ../core { Core }
import ./clue { Clue, clue_to }
import ./dating { Mark, marks_in }
import ./labels { labeled_among }
import ./misreading { Misreading, misreading_among, mixups_among }

// `misreading` is the pair that the verdict names, and `clue` is the grain that's ringed for it.
pub type Reading {
  pub readonly marks: List<Mark>,
  pub readonly mixups: List<Misreading>,
  pub readonly misreading: Misreading?,
  pub readonly clue: Clue?,
  pub readonly labeled: List<Mark>,
  pub readonly is_stick_stirred: Bool,
}
  claim (@clue is none) == (@misreading is none)

pub fn Reading.new(core: Core) -> Reading {
  claim result.marks == marks_in(core) and result.is_stick_stirred == core.is_stick_stirred
  claim result.mixups == mixups_among(result.marks)
  claim result.misreading == misreading_among(result.marks)
  claim result.labeled == labeled_among(result.marks, result.misreading)
  claim if result.misreading is some(pair) {
    result.clue is some(clue) and clue.is_deepest_of(pair.later, core.strips)
  }

  marks = marks_in(core)
  misreading = misreading_among(marks)
  Reading {
    marks,
    mixups: mixups_among(marks),
    misreading,
    clue: misreading.map(pair => clue_to(pair.later, core)),
    labeled: labeled_among(marks, misreading),
    is_stick_stirred: core.is_stick_stirred,
  }
}
