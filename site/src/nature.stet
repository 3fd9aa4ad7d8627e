// When the viewer leaves the sea alone, far volcanoes and blooms of plankton carry on the record.
import ./chronicle { Material }
import ./world { World }

// The years of quiet that come before each natural fall. Some are short, since it's the falls that
// come close together that get mixed up.
const cycle: List<(Int, Material)> = [
  (260, :shell),
  (170, :ash),
  (280, :food),
  (200, :ash),
  (40, :shell),
  (300, :ash),
  (45, :ash),
]

// Nature waits at least this long after anything that the viewer drops.
const years_after_viewer = 260

// `drops_seen` is the chronicle's count just after nature's last fall. Any more are the viewer's.
pub type Nature { turn: Size = 0, drops_seen: Int? = none }

pub fn Nature.new() -> Nature { Nature {} }

pub fn Nature.take_its_course(edit self, edit world: World) {
  latest = world.chronicle.events.last() else return
  (pause, material) = cycle[@turn % cycle.size]
  quiet_years = if world.chronicle.drops == @drops_seen { pause } else { years_after_viewer }
  if world.year - latest.last_year < quiet_years { return }

  world.drop_layer(material)
  @drops_seen = world.chronicle.drops
  @turn += 1
}
