// Which of a core's events get a label in the chart.
import ./dating { Mark, are_distinct }
import ./misreading { Misreading, misreading_among }

// The chart has room to label this many events.
const most_labels = 12

// Of two events that have one date, the one that was let go second counts as the later.
spec fn fell_after(mark: Mark, other: Mark) -> Bool {
  mark.true_year > other.true_year
    or (mark.true_year == other.true_year and mark.event > other.event)
}

// It's the thicker, or as thick and no earlier.
spec fn comes_before(mark: Mark, other: Mark) -> Bool {
  mark.grains > other.grains or (mark.grains == other.grains and not fell_after(other, mark))
}

// The verdict names it, or it fell last.
spec fn needs_label(mark: Mark, marks: [Mark]) -> Bool {
  (misreading_among(marks) is some(pair) and (mark == pair.earlier or mark == pair.later))
    or every other in marks { not fell_after(other, mark) }
}

// The events that the chart labels, from the oldest to the newest.
pub fn labeled_among(marks: [Mark], misreading: Misreading?) -> List<Mark> {
  proved require misreading == misreading_among(marks)
  claim result.size <= 12 and every mark in result { marks.has(mark) }
  claim if are_distinct(marks) { are_distinct(result) }
  claim every k in 1..result.size { result[k - 1].true_year <= result[k].true_year }
  claim if are_distinct(marks) {
    every mark in marks {
      if needs_label(mark, marks) { result.has(mark) }
    }
  }

  // Any other only goes without once all twelve are taken, and not for a thinner or an earlier one.
  claim every other in marks {
    if not result.has(other) {
      result.size == 12
        and every mark in result { needs_label(mark, marks) or comes_before(mark, other) }
    }
  }

  var needed = List<Mark>()
  if misreading is some(pair) { needed = [pair.earlier, pair.later] }
  last = marks.max_by(mark => (mark.true_year, mark.event)) else return []
  if not needed.has(last) { needed.push(last) }

  var others = marks.filter(mark => not needed.has(mark))
  others.sort_by(mark => (-mark.grains, -mark.true_year, -mark.event))
  spec ranked = others
  prove every later in 0..ranked.size {
    every earlier in 0..later { comes_before(ranked[earlier], ranked[later]) }
  }

  others.truncate(most_labels - needed.size)
  prove every mark in needed { needs_label(mark, marks) }
  prove if are_distinct(marks) { are_distinct(others) and are_distinct(needed) }
  prove if are_distinct(marks) { are_distinct(needed + others) }
  (needed + others).sorted_by(mark => (mark.true_year, -mark.grains))
}
