fn camera_over(level: F32, width: F32 = 960, height: F32 = 600) -> Camera {
  var camera = Camera()
  camera.fit(width, height, level, level.to_int_clamped(0, 5000))
  camera
}

fn is_near(a: Vec2, b: Vec2) -> Bool { (a - b).length() < 0.01 }

test "a wide window shows the whole bed, with y running up" {
  camera = camera_over(200)
  expect is_near(camera.place_under(vec2(0, 228)), vec2(0, 200))
  expect is_near(camera.place_under(vec2(960, 478)), vec2(384, 100)) and not camera.has_moved()
}

test "what's under a pinch stays under it, and a reset undoes that" {
  var camera = camera_over(200)
  held = camera.place_under(vec2(300, 400))
  camera.follow(vec2(320, 350), vec2(20, -50), 3)
  expect is_near(camera.place_under(vec2(320, 350)), held) and camera.zoom == 3
  expect camera.has_moved()

  camera.zoom_by(0)
  expect camera.view() == camera_over(200).view()
}

test "no gesture takes the view out of the sea" (is_phone: Bool, moves: List<(i16, i16, u8)>) {
  var camera = if is_phone { camera_over(200, 390, 800) } else { camera_over(200) }
  for (dx, dy, growth) in moves {
    camera.follow(vec2(100, 100), vec2(F32(dx), F32(dy)), F32(growth) / 32)
    (top_left, bottom_right) = (camera.place_under(Vec2.zero()), camera.place_under(camera.window))
    expect top_left.x > -0.1 and bottom_right.x < 384.1
    expect top_left.y < 300.1 and bottom_right.y > -45.1
  }
}

test "in any window and at any zoom, the view goes up to 20 rows over the highest column" (
  mound: u8,
  window: (u8, u8),
  growth: u8,
) {
  var camera = Camera()
  camera.fit(300 + F32(window.0) * 9, 300 + F32(window.1) * 9, 200, 200 + Int(mound))
  camera.follow(vec2(100, 100), Vec2.zero(), F32(growth) / 32)
  camera.follow(vec2(100, 100), vec2(0, 1e6), 1)

  // Over a low mound it goes as high as it does over a flat bed.
  expect is_near(vec2(0, camera.view().top_left.y), vec2(0, max(300, 220 + F32(mound))))
}

test "a place that can be seen is shown without moving the view" {
  var camera = camera_over(200, 390, 780)
  camera.show(vec2(240, 205), 7.5, _ => false)
  expect not camera.has_moved()
}

test "a place that would be covered in the middle is shown to one side" {
  var camera = camera_over(200, 768, 1024)
  place = vec2(200, 200)
  camera.show(place, 7.5, moved => moved.pixel_of(place).x > 350)
  expect is_near(camera.pixel_of(place), vec2(192, 1024 * 0.38))
}

test "wherever the view has been taken, a core's top is brought into it, at the same zoom" (
  is_phone: Bool,
  moves: List<(i16, i16, u8)>,
  along: u8,
  bump: i8,
) {
  var camera = if is_phone { camera_over(200, 390, 780) } else { camera_over(200) }
  for (dx, dy, growth) in moves {
    camera.follow(vec2(100, 100), vec2(F32(dx), F32(dy)), F32(growth) / 32)
  }

  (place, zoom) = (vec2(5.5 + F32(along) / 255 * 373, 200 + F32(bump) / 10), camera.zoom)
  camera.show(place, 7.5, _ => false)
  (left, right) = (camera.pixel_of(place - vec2(5.5, 0)), camera.pixel_of(place + vec2(5.5, 0)))
  expect left.x > -1 and right.x < camera.window.x + 1 and camera.zoom == zoom
  expect 0.199 < left.y / camera.window.y < 0.501
}

test "the view goes past just one wall, by as much as is allowed, and back when that ends" {
  overhang = each(F32(400), F32(-400))
  var camera = camera_over(200)
  camera.allow_overhang(overhang)
  camera.zoom_by(each(F32(1), F32(3)))
  expect is_near(camera.pixel_of(vec2(192, 200)), vec2(480, 228))

  camera.follow(Vec2.zero(), vec2(1e5, 0), 1)
  expect (camera.pixel_of(vec2(0, 0)).x - max(-overhang, 0)).abs() < 0.01
  camera.follow(Vec2.zero(), vec2(-1e5, 0), 1)
  expect (camera.pixel_of(vec2(384, 0)).x - (960 - max(overhang, 0))).abs() < 0.01
  camera.allow_overhang(0)
  expect (camera.pixel_of(vec2(384, 0)).x - 960).abs() < 0.01
}
