// The core that the viewer has taken, and the tube that takes it.
import shading { Vec2 }
import ../core { Core }
import ../draw/blob { Blob }
import ../draw/corer
import ../seabed { Seabed }
import ../terrain

pub var sample: Core? = none

// How far the tube still has to sink.
var lift: F32 = 0

pub fn take_at(bed: Seabed, place: Vec2) {
  if @sample is none { @lift = F32(core.length) }
  @sample = Core(bed, terrain.cell_at(place))
}

pub fn put_away() { @sample = none }

pub fn lower_tube(seconds: F32) { @lift *= 1 - seconds * 8 }

pub fn tube(bed: Seabed) -> List<Blob> {
  taken = @sample else return []
  corer.blobs(taken, terrain.height_near(bed, F32(taken.left + core.width / 2)), @lift)
}
