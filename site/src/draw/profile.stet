// The outline of the bed, column by column, for shaders to read.
import gpu
import graphics { Grid }
import shading { Rgb, black, vec2 }
import ../seabed { ColumnId, Seabed, width }
import ../terrain
import ./palette

// `color` is the average of the grains on top.
pub data Profile { surface: F32, front: F32, color: Rgb }
pub Profile is vector

pub fn of(bed: Seabed) -> Grid<Profile> {
  var grid = Grid.filled(width, 1, Profile { surface: 0, front: 0, color: black })
  grid.cells = gpu.Buffer.of(List.filled_by(width, x => around(bed, x)))
  grid
}

fn around(bed: Seabed, x: ColumnId) -> Profile {
  near = bed.columns[max(x - 3, 0)..min(x + 4, width)]
  var color = black
  for column in near {
    if column.grains.last() is some(grain) { color += palette.color_of(grain.stuff) }
  }

  Profile {
    surface: terrain.height_near(bed, F32(x)),
    front: F32(near.sum(column => column.front)) / F32(near.size),
    color: color / F32(near.size),
  }
}

pub fn at(profiles: Grid<Profile>, x: F32) -> Profile {
  profiles.sample(vec2(x / F32(width), 0.5), (a, b, t) => a + (b - a) * t)
}
