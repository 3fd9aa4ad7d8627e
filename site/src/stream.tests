type Microseconds = Int where 0 <= it <= 100_000

test "however long its frames are, a stream keeps within a grain of 240 a second" (
  frames: List<Microseconds>,
) {
  var stream = Stream(), poured = 0, elapsed = 0.0
  for _ in 0..20 {
    for frame in frames {
      seconds = F64(frame) / 1e6
      poured += stream.pour(F32(seconds))
      elapsed += seconds
      expect (F64(poured) - elapsed * 240.0).abs() <= 1.0
    }
  }
}
