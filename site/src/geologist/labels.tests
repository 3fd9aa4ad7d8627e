import ../core { Core }
import ../helpers { add_rows }
import ../seabed { Cell, Seabed }
import ./dating { marks_in }

fn events_of(marks: [Mark]) -> List<Int> { marks.map(mark => mark.event) }

fn labels_for(marks: [Mark]) -> List<Mark> { labeled_among(marks, misreading_among(marks)) }

test "of a great many events, all are noticed, and the twelve thickest are labeled" {
  var bed = Seabed()
  for event in 0..20 {
    add_rows(edit bed, :red_ash, if event < 8 { 1 } else { 2 }, event)
  }

  marks = marks_in(Core(bed, Cell { x: 0, row: 0 }))
  expect events_of(marks) == List.filled_by(20, k => k)
  expect events_of(labels_for(marks)) == List.filled_by(12, k => k + 8)
}

test "the verdict's pair and the last fall are labeled however thin, and a tie goes to the later" {
  var marks = List.filled_by(16, k => Mark {
    event: k,
    stuff: :food,
    true_year: k * 10,
    apparent_year: k * 10,
    grains: 20,
  })

  for thin in [1, 2, 15] { marks[thin].grains = 6 }
  marks[0].grains = 21
  marks[2].apparent_year = 5
  expect events_of(labels_for(marks)) == [0, 1, 2, 7, 8, 9, 10, 11, 12, 13, 14, 15]
  expect labels_for(marks[..12]) == marks[..12] and labels_for([]).is_empty()
}
