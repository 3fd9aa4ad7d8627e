// The words in which the geologist gives her reading of a core.
import ../core { Core }
import ../geologist/dating { Mark, marks_in, mean_error }
import ../geologist/misreading { Misreading, misreading_among }
import ../geologist/reading { Reading }
import ../record { Record }
import ../seabed { Cell, Seabed }
import ../world { World }

pub fn verdict(marks: [Mark], misreading: Misreading?) -> Text {
  if marks.size < 2 { return "There are too few events here to put in order." }
  pair = misreading else return "All {marks.size} events read in their true order."
  (earlier, later) = (pair.earlier, pair.later)
  looks = if later.apparent_year < earlier.apparent_year {
    "looks older than"
  } else {
    "looks as old as"
  }

  comparison = if later.stuff == earlier.stuff {
    "One fall of {later.stuff.label} {looks} another"
  } else {
    "The {later.stuff.label} {looks} the {earlier.stuff.label}"
  }

  (gap, date) = (later.true_year - earlier.true_year, later.true_year.with_commas())
  if gap == 0 {
    return "{comparison}, but they fell in the same year, {date}."
  }

  "{comparison}, but it fell {gap.with_noun("year", "years")} later, in {date}."
}

fn accusation(record: Record) -> Text {
  kind = record.culprit() else return "No animal is to blame for its deepest grain."
  rows = -record.of(kind).rise
  "{kind.title} carried its deepest grain {rows.with_noun("row", "rows")} down."
}

// The sentences that follow the verdict.
pub fn blame(reading: Reading) -> List<Text> {
  spec is_misread = reading.misreading is not none
  claim result.size == if not is_misread { 0 } else if reading.is_stick_stirred { 2 } else { 1 }
  claim every k, sentence in result {
    (sentence == "You have stirred here, which may be the cause.") == (k == 1)
  }

  clue = reading.clue else return []
  culprit = accusation(clue.grain.record)
  if reading.is_stick_stirred {
    [culprit, "You have stirred here, which may be the cause."]
  } else {
    [culprit]
  }
}

pub fn error_note(core: Core, mixups: [Misreading]) -> Text {
  dates =
    "On average, a grain's depth misdates it by {mean_error(core).with_noun("year", "years")}."
  if mixups.is_empty() { return dates }
  "{mixups.size.with_noun("pair of events is", "pairs of events are")} swapped. {dates}"
}

// This is only for the claim below, which can't edit a world itself.
fn after_stick(take world: World, path: [Cell]) -> Seabed? {
  world.stir_with_stick(path)
  world.bed
}

// If the stick has changed any grain of a misread core, the animals aren't left to take the blame.
pub proof fn owns_up_to_the_stick(world: World, path: [Cell], bed: Seabed, aim: Cell, cell: Cell) {
  require after_stick(world, path) == some(bed)
  require bed.grain_at(cell) != world.bed.grain_at(cell)

  spec sample = Core(bed, aim)
  claim if blame(Reading(sample)) returns sentences {
    if sample.takes_in(cell) and misreading_among(marks_in(sample)) is not none {
      sentences.last() == "You have stirred here, which may be the cause."
    }
  }
}
