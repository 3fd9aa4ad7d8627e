fn box(left: Int, top: Int, width: Int, height: Int) -> Box {
  Box { across: Span { start: left, size: width }, down: Span { start: top, size: height } }
}

// A label of 200 by 100 is wanted just over the pointer, in a window of 600 by 400.
fn placed(x: Int, y: Int, panels: [Box], answers: [Box] = []) -> (Int, Int) {
  wanted = box(x - 100, y - 110, 200, 100)
  spot = place(wanted, box(0, 0, 600, 400), box(x - 10, y - 10, 20, 20), panels, answers)
  (spot.across.start, spot.down.start)
}

test "a label stays where it's wanted, or else moves as little as it can while it's by the pointer" {
  expect placed(300, 200, []) == (200, 90)
  expect placed(300, 200, [box(350, 0, 250, 400)]) == (150, 90)
  expect placed(300, 200, [box(0, 0, 600, 190)]) == (200, 210)
  expect placed(300, 20, [box(0, 0, 200, 400), box(400, 0, 200, 400)]) == (200, 30)
}

test "a label goes as far as it must to find room, even to a gap that only just fits" {
  expect placed(5, 395, [box(20, 0, 380, 400), box(400, 100, 200, 300)]) == (400, 0)
}

test "with no room, a label covers a panel, but not the answers in it" {
  panels = [box(0, 0, 600, 350)]
  expect placed(300, 370, panels) == (200, 260)
  expect placed(300, 370, panels, answers: [box(250, 200, 350, 150)]) == (50, 260)
}
