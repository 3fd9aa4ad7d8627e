// The steady stream of grains that a held press pours.

const grains_per_second: F32 = 240

pub type Stream {}

pub fn Stream.new() -> Stream { Stream {} }

// How many grains to let go in a frame of this length.
pub fn Stream.pour(edit self, seconds: F32) -> Size {
  (grains_per_second * seconds).ceil().to_int_clamped(0, 60)
}
