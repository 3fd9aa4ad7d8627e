// The colors of grains, and of the sea cucumbers.
import shading { Rgb, srgb }
import ../cucumber { Species }
import ../grain { Grain, Stuff }
import ../record { Kind }

// A grain is shown in its own color, or in one that tells its date or which animal moved it last.
pub type Lens = color | date | last_animal

// The color of a grain that no animal has moved.
pub const unmoved_hex: u32 = 0x626262

// The dates go once round these colors in this many years.
pub const rainbow_years = 600
const rainbow_stops: [u32; 6] = [0xf0503c, 0xf9b233, 0x8fd14f, 0x22b8c4, 0x4f63e0, 0xc455c9]

const stuff_colors: List<Rgb> = Stuff.all.map(stuff => srgb(stuff.hex))
const date_colors: List<Rgb> = List.filled_by(rainbow_years, year => rainbow(year))
const animal_colors: List<Rgb> = Kind.all.map(kind => srgb(kind.hex)) + [srgb(unmoved_hex)]
const stuff_texels: List<u32> = stuff_colors.map(color => color.with_alpha(0).to_packed())
const date_texels: List<u32> = date_colors.map(color => color.with_alpha(0).to_packed())
const animal_texels: List<u32> = animal_colors.map(color => color.with_alpha(0).to_packed())

fn rainbow(year: Int) -> Rgb {
  span = rainbow_years / rainbow_stops.size
  (from, to) = (rainbow_stops[year / span], rainbow_stops[(year / span + 1) % rainbow_stops.size])
  srgb(from).mix(srgb(to), F32(year % span) / F32(span))
}

fn animal_index(grain: Grain) -> Int {
  if grain.record.last is some(kind) { Int(kind) } else { animal_colors.size - 1 }
}

pub fn color_of(stuff: Stuff) -> Rgb { stuff_colors[Int(stuff)] }

pub fn Lens.color_of(self, grain: Grain) -> Rgb {
  match self {
    :color => color_of(grain.stuff)
    :date => date_colors[grain.year % rainbow_years]
    :last_animal => animal_colors[animal_index(grain)]
  }
}

// The same color packed for a texture, with an alpha of 0.
pub fn Lens.texel_of(self, grain: Grain) -> u32 {
  match self {
    :color => stuff_texels[Int(grain.stuff)]
    :date => date_texels[grain.year % rainbow_years]
    :last_animal => animal_texels[animal_index(grain)]
  }
}

// A worm has its kind's color, but only one of the two species of sea cucumber does.
pub table skin_hex(species: Species) -> u32 {
  :sea_pig   => 0xff9cc0
  :sail_tail => Kind.cucumber.hex
}
