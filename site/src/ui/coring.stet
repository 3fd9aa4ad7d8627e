// The core that the viewer has taken, the tube that takes it, and the search for the next mix-up.
import shading { Vec2, vec2 }
import ../core { Core }
import ../draw/blob { Blob }
import ../draw/corer
import ../seabed { Seabed }
import ../survey
import ../terrain
import ./panel_side { Side, side_for }
import ./viewport

pub var sample: Core? = none

// The search for another mix-up has found none since this core was taken.
pub var has_searched_in_vain = false
var searches_asked_for = 0

// "Next mix-up" holds the panel on its side, so that the button stays under the mouse. The view
// moves instead.
pub var held_side: Side? = none
pub live overhang: F32 = @held_side?.overhang(viewport.camera) else 0

// How far the tube still has to sink.
var lift: F32 = 0

pub fn take_at(bed: Seabed, place: Vec2) {
  if @sample is none { @lift = F32(core.length) }
  (@sample, @has_searched_in_vain) = (Core(bed, terrain.cell_at(place)), false)
}

pub fn ask_for_mixup() {
  if @sample is some(taken) { @held_side = side_for(taken, viewport.camera, @held_side) }
  @searches_asked_for += 1
}

// Does the searches that have been asked for, and shows the core that they end on.
pub fn seek_mixups(bed: Seabed) {
  var has_moved = false
  for _ in 0..replace(edit @searches_asked_for, 0) {
    next = survey.next_mixup(bed, @sample else break)
    @has_searched_in_vain = next is none
    if next is none { break }
    (@sample, has_moved) = (next, true)
  }

  if has_moved and @sample is some(found) { bring_into_view(found, bed) }
}

fn bring_into_view(found: Core, bed: Seabed) {
  half_width = F32(found.strips.size) / 2
  x = F32(found.left) + half_width
  viewport.show(
    vec2(x, terrain.height_near(bed, x)),
    half_width + 2,
    camera => (@held_side else side_for(found, camera, none)).covers(found, camera),
  )
}

pub fn put_away() { (@sample, @held_side, @searches_asked_for) = (none, none, 0) }

pub fn lower_tube(seconds: F32) { @lift *= 1 - seconds * 8 }

pub fn tube(bed: Seabed) -> List<Blob> {
  taken = @sample else return []
  corer.blobs(taken, terrain.height_near(bed, F32(taken.left + core.width / 2)), @lift)
}
