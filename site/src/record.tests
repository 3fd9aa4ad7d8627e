// A record in which each kind has made one move, of these many rows up.
fn record_of(rises: [Int; 4]) -> Record {
  var record = unmoved
  for k, kind in Kind.all { record = record.with_move(kind, rises[k]) }
  record
}

test "the culprit has moved the grain furthest down, and a tie goes to the first kind" {
  expect record_of([9, -2, -7, -6]).culprit() == :burier
  expect record_of([0, -7, 3, -7]).culprit() == :lifter
  expect record_of([-1, -1, -1, -1]).culprit() == :cucumber
}

test "a kind that has brought the grain back up isn't blamed" {
  expect unmoved.culprit() is none and record_of([0, 5, 0, 1]).culprit() is none
  expect record_of([0, 0, -20, -1]).with_move(:burier, 20).culprit() == :rambler
}
