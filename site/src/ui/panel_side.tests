import ../helpers
import ../seabed { Cell }

test "a panel that's held changes sides only to uncover the core" {
  bed = helpers.flat_bed(1)
  var camera = Camera()
  camera.fit(1280, 720, 200, 200)
  cores = [100, 140, 250, 280].map(x => Core(bed, Cell { x, row: 0 }))
  expect cores.map(sample => side_for(sample, camera, none)) == [:right, :right, :left, :left]
  expect cores.map(sample => side_for(sample, camera, :left)) == [:right, :left, :left, :left]
  expect cores.map(sample => side_for(sample, camera, :right)) == [:right, :right, :right, :left]
}

test "where the whole sea is in view, the panel takes a side that leaves the core uncovered" {
  (width, bed) = (each(F32(844), F32(960), F32(1280)), helpers.flat_bed(1))
  var camera = Camera()
  camera.fit(width, 390, 200, 200)
  for x in 0..seabed.width {
    sample = Core(bed, Cell { x, row: 0 })
    (left, right) = (F32(sample.left) / 384 * width, F32(sample.left + 11) / 384 * width)
    expect if is_on_left(sample, camera) { left >= 384 } else { right <= width - 384 }
  }
}
