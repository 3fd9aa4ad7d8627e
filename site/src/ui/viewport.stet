// The page's camera, and what lies under each pixel of the window.
import shading { Vec2, vec2 }
import extra/gestures { Motion }
import ../camera { Camera }
import ../seabed { Cell }
import ../terrain
import ../world { World }

pub var camera = Camera()

// The columns as they were last drawn, which tell a touch at once whether it's on a grain.
var heights: List<Size> = []

pub fn fit_to(world: World) {
  (width, height) = Window.size()
  @camera.fit(F32(width), F32(height), world.level, terrain.peak(world.bed))
  @heights = world.bed.columns.map(column => column.height())
}

pub fn zoom_by(growth: F64) { @camera.zoom_by(F32(growth)) }

pub fn allow_overhang(pixels: F32) { @camera.allow_overhang(pixels) }

pub fn show(place: Vec2, margin: F32, is_covered: fn(Camera) -> Bool) {
  @camera.show(place, margin, is_covered)
}

pub fn move_view(motion: Motion) {
  (at, shift) = (vec2(F32(motion.x), F32(motion.y)), vec2(F32(motion.dx), F32(motion.dy)))
  @camera.follow(at, shift, F32(motion.scale))
}

pub fn cell_under(pixel: Vec2) -> Cell { terrain.cell_at(@camera.place_under(pixel)) }

pub fn is_on_grain(at: Vec2) -> Bool {
  cell = cell_under(at)
  @heights.get(cell.x) is some(height) and 0 <= cell.row < height
}

pub fn inside_window(at: Vec2) -> Vec2 {
  vec2(at.x.clamp(0, @camera.window.x - 1), at.y.clamp(0, @camera.window.y - 1))
}
