// The sea's past, which is lived through before the page shows it. So the first screen has a record
// to read: an age of digging, an age with no oxygen, and then more digging.
import ./chronicle { Material }
import ./oxygen { Percent }
import ./world { World }

type Happening = layer(Material) | oxygen(Percent)

const past: List<(Int, Happening)> = [
  (200, :layer(:ash)),
  (380, :layer(:shell)),
  (600, :oxygen(0)),
  (780, :layer(:ash)),
  (860, :layer(:shell)),
  (950, :layer(:food)),
  (1040, :layer(:ash)),
  (1560, :oxygen(100)),
  (1720, :layer(:ash)),
  (1750, :layer(:shell)),
  (1900, :layer(:ash)),
  (1935, :layer(:shell)),
  (2215, :layer(:ash)),
]

const present = 2250

pub fn world_today(seed: Int) -> World {
  var world = World(seed)
  for (year, happening) in past {
    world.pass_years(max(year - world.year, 0))
    match happening {
      :layer(material) => world.drop_layer(material)
      :oxygen(supply) => world.supply_oxygen(supply)
    }
  }

  world.pass_years(max(present - world.year, 0))
  world
}
