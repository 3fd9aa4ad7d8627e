// The part of the sea that the window shows. It rises with the bed, so the surface stays in place.
import shading { Camera2d, Vec2, vec2 }
import ./seabed

pub const closest_zoom: F32 = 8
const most_rows: F32 = 250
const sea_width = F32(seabed.width)

// The view stops short of where snow appears, and shows only enough of the bedrock to lift the
// oldest mud over the toolbar. It goes this far above the bed's level or its peak, whichever takes
// it higher.
const water_over_level: F32 = 100
const water_over_peak: F32 = 20
const most_bedrock: F32 = 45

// At first the surface is at this place in the window, and zooming by a button keeps it there.
const pivot = vec2(0.5, 0.38)
const home = vec2(sea_width / 2, 0)

// Between these parts of the way down the window, the surface is clear of the heading and toolbar.
const highest_clear: F32 = 0.2
const lowest_clear: F32 = 0.5

// `window` is in pixels. `focus` is the place that's at the pivot, measured from the bed's `level`.
// The view may go `overhang` pixels past the right wall, or past the left one if that's negative.
pub type Camera {
  pub readonly window: Vec2 = vec2(960, 600),
  pub readonly zoom: F32 = 1,
  level: F32 = 0,
  peak: F32 = 0,
  focus: Vec2 = home,
  overhang: F32 = 0,
}

pub fn Camera.new() -> Camera { Camera {} }

pub fn Camera.fit(edit self, width: F32, height: F32, level: F32, peak: Size) {
  (@window, @level, @peak) = (vec2(max(width, 1), max(height, 1)), level, F32(peak))
  @keep_in_bounds()
}

pub fn Camera.allow_overhang(edit self, pixels: F32) {
  // Until the camera has been fitted to a bed, its bounds would move it from home.
  if pixels == @overhang { return }
  @overhang = pixels
  @keep_in_bounds()
}

// What was under the gesture has moved by `shift` pixels to `pixel`, and grown by `growth`.
pub fn Camera.follow(edit self, pixel: Vec2, shift: Vec2, growth: F32) {
  held = @place_under(pixel - shift)
  @zoom = (@zoom * growth).clamp(1, closest_zoom)
  @focus += held - @place_under(pixel)
  @keep_in_bounds()
}

// A growth of 0 goes back to the first view.
pub fn Camera.zoom_by(edit self, growth: F32) {
  if growth == 0 { @focus = home }
  @zoom = (@zoom * growth).clamp(1, closest_zoom)
  @keep_in_bounds()
}

// Moves the view, if need be, to show a place on the surface with `margin` columns on each side.
// It's put in the middle of the window, unless something would cover it there.
pub fn Camera.show(edit self, place: Vec2, margin: F32, is_covered: fn(Camera) -> Bool) {
  if not (highest_clear <= @pixel_of(place).y / @window.y <= lowest_clear) {
    @focus.y = place.y - @level
    @keep_in_bounds()
  }

  if @spans(place.x, margin) and not is_covered(self) { return }
  for across in [pivot.x, 0.25, 0.75] {
    @put_column(place.x, across)
    if @spans(place.x, margin) and not is_covered(self) { return }
  }

  @put_column(place.x, pivot.x)
}

fn Camera.spans(self, x: F32, margin: F32) -> Bool {
  (left, right) = (@view().top_left.x, @view().top_left.x + @size().x)

  // The view can stop a hair short of a wall.
  left <= max(x - margin, 0.01) and min(x + margin, sea_width - 0.01) <= right
}

fn Camera.put_column(edit self, x: F32, across: F32) {
  @focus.x = x + (pivot.x - across) * @size().x
  @keep_in_bounds()
}

pub fn Camera.has_moved(self) -> Bool { @zoom > 1 or (@focus - home).length() > 1 }

fn Camera.size(self) -> Vec2 {
  @window * (min(sea_width / @window.x, most_rows / @window.y) / @zoom)
}

fn Camera.keep_in_bounds(edit self) {
  (before, after) = (@size() * pivot, @size() - @size() * pivot)
  most_water = max(water_over_level, @peak - @level + water_over_peak)
  past_wall = @overhang / @window.x * @size().x
  @focus = vec2(
    min(max(@focus.x, before.x + min(past_wall, 0)), sea_width - after.x + max(past_wall, 0)),
    min(max(@focus.y, after.y - @level - most_bedrock), most_water - before.y),
  )
}

// The world's y runs up and the picture's runs down, so the view's height is negative.
pub fn Camera.view(self) -> Camera2d {
  size = @size() * vec2(1, -1)
  Camera2d { top_left: @focus + vec2(0, @level) - size * pivot, size }
}

pub fn Camera.place_under(self, pixel: Vec2) -> Vec2 {
  view = @view()
  view.top_left + pixel / @window * view.size
}

pub fn Camera.pixel_of(self, place: Vec2) -> Vec2 {
  view = @view()
  (place - view.top_left) / view.size * @window
}
