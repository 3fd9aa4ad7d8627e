test "labels stay where they're wanted, unless they'd overlap or leave the chart" {
  expect spread([]).is_empty() and spread([300.0, 100.0]) == [300.0, 100.0]
  expect spread([200.0, 200.0, 195.0]) == [200.0, 186.0, 172.0]
  expect spread([5.0, 4.0, 3.0]) == [28.0, 14.0, 0.0]
}
