// The part of the sea that the window shows. It rises with the bed, so the surface stays in place.
import shading { Camera2d, Vec2, vec2 }
import ./seabed

const most_rows: F32 = 250

// The water takes up this share of the window.
const water_share: F32 = 0.38

// `window` is in pixels.
pub type Camera { window: Vec2 = vec2(960, 600) }

pub fn Camera.new() -> Camera { Camera {} }

pub fn Camera.resize(edit self, width: F32, height: F32) {
  @window = vec2(max(width, 1), max(height, 1))
}

// The world's y runs up and the picture's runs down, so the view's height is negative.
pub fn Camera.view(self, level: F32) -> Camera2d {
  size = @window * min(F32(seabed.width) / @window.x, most_rows / @window.y)
  top_left = vec2((F32(seabed.width) - size.x) / 2, level + size.y * water_share)
  Camera2d { top_left, size: vec2(size.x, -size.y) }
}

pub fn Camera.place_under(self, pixel: Vec2, level: F32) -> Vec2 {
  view = @view(level)
  view.top_left + pixel / @window * view.size
}

pub fn Camera.middle(self, level: F32) -> Vec2 { @place_under(@window / 2, level) }
