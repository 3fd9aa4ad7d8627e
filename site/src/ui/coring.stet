// The core that the viewer has taken, and the tube that takes it.
import shading { Vec2 }
import ../core { Core }
import ../draw/blob { Blob }
import ../draw/corer
import ../seabed { Seabed }
import ../survey
import ../terrain

pub var sample: Core? = none

// The search for another mix-up has found none since this core was taken.
pub var has_searched_in_vain = false
var searches_asked_for = 0

// How far the tube still has to sink.
var lift: F32 = 0

pub fn take_at(bed: Seabed, place: Vec2) {
  if @sample is none { @lift = F32(core.length) }
  (@sample, @has_searched_in_vain) = (Core(bed, terrain.cell_at(place)), false)
}

pub fn ask_for_mixup() { @searches_asked_for += 1 }

// Does the searches that have been asked for, and returns whether they took another core.
pub fn seek_mixups(bed: Seabed) -> Bool {
  var has_moved = false
  for _ in 0..replace(edit @searches_asked_for, 0) {
    next = survey.next_mixup(bed, @sample else break)
    @has_searched_in_vain = next is none
    if next is none { break }
    (@sample, has_moved) = (next, true)
  }

  has_moved
}

pub fn put_away() { (@sample, @searches_asked_for) = (none, 0) }

pub fn lower_tube(seconds: F32) { @lift *= 1 - seconds * 8 }

pub fn tube(bed: Seabed) -> List<Blob> {
  taken = @sample else return []
  corer.blobs(taken, terrain.height_near(bed, F32(taken.left + core.width / 2)), @lift)
}
