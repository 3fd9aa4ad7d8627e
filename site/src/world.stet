// The whole sea, and the passing of time in it.
import shading { Vec2 }
import ./chronicle { Chronicle, Material }
import ./fauna { Fauna }
import ./grain { Grain }
import ./oxygen { Oxygen, Percent }
import ./record { Kind }
import ./seabed { Cell, Seabed }
import ./snow { Snow, flakes_like }
import ./stick { Stick }
import ./terrain

pub const years_per_second = 10

// Every grain is kept, so the basin has a brim, which bounds the memory. It takes about two hours
// to fill at the usual pace.
const basin_rows: F32 = 5000

// A key that's held down could otherwise fill the water without limit.
const most_flakes = 12_000

// `level` follows the bed's mean height smoothly, for the view to rest on.
pub type World {
  pub readonly bed: Seabed,
  pub readonly snow: Snow,
  pub readonly oxygen: Oxygen,
  pub readonly fauna: Fauna,
  pub readonly chronicle: Chronicle = Chronicle(),
  pub readonly level: F32 = 0,
  pub readonly time: F64 = 0.0,
  pub readonly year: Int = 0,
  pub readonly has_been_sprinkled: Bool = false,
  stick: Stick,
  brim: F32,
}
  // No grain is dated before the sea began, or in the future.
  claim @year >= 0 and every grain: Grain {
    if @bed.fallen.count_of(grain) > 0 { 0 <= grain.year <= @year }
  }
  // No animal swims off with a grain.
  claim @fauna.takes_nothing_away(@bed)
  // Nothing that the viewer does touches the calendar, and only the stick touches the bed.
  claim every pub method except [step, pass_years] { @year == old @year }
  claim every pub method except [step, pass_years, stir_with_stick] { identical(@bed, old @bed) }
  // A stirred cell stays so for good, and nothing but the stick makes one.
  claim every pub method except [stir_with_stick] { @bed.stick_stirred == (old @bed).stick_stirred }

pub fn World.new(seed: Int, brim: F32 = basin_rows) -> World {
  claim every cell: Cell { not result.bed.is_stick_stirred_at(cell) }

  World {
    bed: Seabed(),
    snow: Snow(seed),
    oxygen: Oxygen(),
    fauna: Fauna(seed),
    stick: Stick(seed),
    brim,
  }
}

// Nothing more falls into a full basin, though the animals carry on.
pub fn World.is_full(self) -> Bool { @level >= @brim }

pub fn World.is_too_thick(self) -> Bool { @snow.flakes.size >= most_flakes }

// ## What the viewer can do

fn World.has_room(self) -> Bool { not @is_full() and not @is_too_thick() }

// The latest event is of this material, and has just put `count` flakes in the water.
spec fn World.has_let_go(self, earlier: World, material: Material, count: Int) -> Bool {
  @chronicle.events.last() is some(event)
    and event.material == material
    and @snow.has_added(earlier.snow, count, event.stuff, event.number)
}

pub fn World.drop_layer(edit self, material: Material) {
  claim if old @is_full() or (old @snow).flakes.size >= 12_000 {
    identical(self, old self)
  } else {
    @has_let_go(old self, material, material.layer_rows * seabed.width)
      and @chronicle.events.size == (old @chronicle).events.size + 1
  }

  if not @has_room() { return }
  event = @chronicle.begin(material, @year)
  @snow.blanket(event.stuff, event.number, material.layer_rows, @bed, @level)
}

// A handful that's aimed at the mud is let go in the water above it.
pub fn World.sprinkle(edit self, material: Material, at: Vec2, count: Size) {
  claim if old @is_full() or (old @snow).flakes.size >= 12_000 {
    identical(self, old self)
  } else {
    @has_let_go(old self, material, count) and @has_been_sprinkled
  }

  if not @has_room() { return }
  event = @chronicle.begin_or_extend(material, @year)
  height = max(at.y, terrain.height_near(@bed, at.x) + 14)
  @snow.sprinkle(event.stuff, event.number, shading.vec2(at.x, height), count)
  @has_been_sprinkled = true
}

// The ring is put on each cell of the path in turn.
pub fn World.stir_with_stick(edit self, path: [Cell]) {
  claim @bed.rearranges(old @bed)

  // It moves no grain that the ring hasn't passed over, and none that lacks oxygen.
  claim every cell: Cell {
    (any middle in path { stick.is_in_ring(cell, middle) })
      or @bed.grain_at(cell) == (old @bed).grain_at(cell)
  }

  claim @bed.preserves(old @bed)

  // A cell counts as stirred once the ring has taken it in while it held a grain with oxygen.
  claim every cell: Cell {
    @bed.is_stick_stirred_at(cell)
      == ((old @bed).is_stick_stirred_at(cell)
        or ((old @bed).has_oxygen_at(cell)
          and any middle in path { stick.is_in_ring(cell, middle) }))
  }

  // The water, the animals and the clock are left alone.
  claim identical(self, World { ..old self, bed: @bed, stick: @stick })

  for middle in path { @stick.stir(edit @bed, middle) }
}

pub fn World.supply_oxygen(edit self, supply: Percent) {
  claim @oxygen.supply == supply and @oxygen.level == (old @oxygen).level

  @oxygen.supply = supply
}

pub fn World.switch_animals(edit self, kind: Kind, is_on: Bool) {
  claim every other: Kind {
    @fauna.is_on(other) == if other == kind { is_on } else { (old @fauna).is_on(other) }
  }

  @fauna.switch(kind, is_on)
}

// ## Time

// No grain can move until the oxygen is restored.
pub fn World.is_still(self) -> Bool {
  @oxygen.supply == 0 and @oxygen.level == 0 and @bed.is_still()
}

// A step should be no longer than a year.
pub fn World.step(edit self, seconds: F32) {
  // Whatever falls, crumbles or is eaten, each grain that had no oxygen is still in its cell.
  claim every x, before in (old @bed).columns {
    every row in 0..before.front { @bed.columns[x].grains[row] == before.grains[row] }
  }

  // And it stays without oxygen, unless it's within 32 rows of the broad surface.
  claim every x, before in (old @bed).columns {
    @bed.columns[x].front >= min(before.front, oxygen.reach_limit(@bed, x))
  }

  // A grain that's called too deep stays put, and stays too deep unless the broad surface comes
  // down.
  claim every cell: Cell {
    if (old @bed).grain_at(cell) is some(grain)
        and oxygen.exposure_at(old @bed, cell) == :too_deep {
      @bed.grain_at(cell) == grain
        and (oxygen.exposure_at(@bed, cell) == :too_deep
          or oxygen.surface(@bed, cell.x) < oxygen.surface(old @bed, cell.x))
    }
  }

  // A front that has been left deeper than that rises every year.
  claim every x, before in (old @bed).columns {
    if @year > old @year
        and before.front < min(oxygen.reach_limit(@bed, x), @bed.columns[x].height()) {
      @bed.columns[x].front > before.front
    }
  }

  // The water's oxygen follows the supply, by up to two points a year.
  spec was = old @oxygen
  claim @oxygen.supply == was.supply
  claim @oxygen.level
    == if @year > old @year { was.supply.clamp(was.level - 2, was.level + 2) } else { was.level }

  // No animal feeds in water that has almost none.
  claim if was.level <= 15 { @fauna.feeding_count() == 0 }
  claim if was.level <= 15 { @bed.has_swallowed_nothing_since(old @bed) }

  // A kind that's switched off swallows nothing, and neither food nor oxygen brings it back.
  claim @fauna.keeps_off_kinds_out(old @fauna, @bed, old @bed)
  claim @fauna.switches == (old @fauna).switches

  // With the oxygen gone, every front rises each year, until it's at the top.
  claim every x, before in (old @bed).columns {
    if @oxygen.level == 0 and @year > old @year {
      @bed.columns[x].front >= min(before.front + 1, @bed.columns[x].height())
    }
  }

  // From then on, once the guts are empty, grains only pile up in the order that they fall.
  claim if (old self).is_still() {
    @is_still() and every x, before in (old @bed).columns {
      @bed.columns[x].has_grown_from(before, old @year)
    }
  }

  // The past is never forgotten or added to. Whatever lands is dated with the present year.
  claim (old @bed).fallen.is_prefix_of(@bed.fallen)
  claim every grain: Grain {
    if grain.year != old @year {
      @bed.fallen.count_of(grain) == (old @bed).fallen.count_of(grain)
    }
  }

  // Every grain that lands comes out of the water, even the everyday mud.
  claim never uses Seabed.settle except [Snow.sink]

  // Only the animals add to a record, and all that they do is put down to them.
  claim never uses Seabed.let_animal_dig except [Fauna.step]
  claim never uses Seabed.crumble except [terrain.slump]
  claim never uses Seabed.trade

  // A grain of ash, shell or food lands if and only if a flake just like it leaves the water.
  claim every grain: Grain {
    if grain.event is not none and grain.year == old @year {
      @bed.fallen.count_of(grain) + flakes_like(@snow.flakes, grain)
        == (old @bed).fallen.count_of(grain) + flakes_like((old @snow).flakes, grain)
    }
  }

  // A new year begins with each tenth of a second.
  claim identical(@time, old @time + seconds)
  claim @year == old @year + if @time * 10.0 >= F64(old @year + 1) { 1 } else { 0 }

  @time += seconds
  @level = shading.mix(@level, terrain.mean_height(@bed), seconds)
  if not @is_full() { @snow.shed_mud(seconds, snow.ceiling(@bed, @level)) }
  @snow.sink(edit @bed, seconds, @year)
  @fauna.step(edit @bed, @oxygen, seconds)
  if @time * F64(years_per_second) >= F64(@year + 1) { @begin_year() }
}

fn World.begin_year(edit self) {
  @year += 1
  terrain.slump(edit @bed)
  @oxygen.soak(edit @bed)
}

// Hurries through many years, a whole one at a time.
pub fn World.pass_years(edit self, years: Size) {
  for _ in 0..years { @step(1 / F32(years_per_second)) }
}
