// The steady stream of grains that a held press pours.

const grains_per_second: F32 = 240

// `grains_due` carries the part of a grain that one frame leaves over into the next. It starts
// at a half, so that the total is rounded to the nearest grain.
pub type Stream { grains_due: F32 = 0.5 }

pub fn Stream.new() -> Stream { Stream {} }

// How many grains to let go in a frame of this length.
pub fn Stream.pour(edit self, seconds: F32) -> Size {
  @grains_due += grains_per_second * seconds
  count = @grains_due.floor().to_int() else panic("a frame has a length")
  @grains_due -= F32(count)
  count
}
