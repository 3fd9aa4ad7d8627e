// Sea cucumbers, which walk along swallowing the surface, and stop now and then to leave it in a
// heap.
import random { Rng }
import shading { Vec2, mix, vec2 }
import ./oxygen { Oxygen }
import ./presence { Presence }
import ./seabed { Act, GutId, Seabed, width }
import ./terrain { column_at, height_near }

pub type Species = sea_pig | sail_tail

pub const gut_size = 66
const walking_speed: F32 = 4.2
const swimming_speed: F32 = 13
const grains_per_second: F32 = 13

// `at` is under the middle of the belly. `way` is -1 for left or 1 for right, and `facing` follows
// it as the animal turns. `stride` is the angle that the legs have reached in their cycle.
pub type Cucumber {
  pub readonly species: Species,
  pub readonly gut: GutId,
  pub readonly half_length: F32,
  pub readonly presence: Presence = :away,
  pub readonly at: Vec2 = Vec2.zero(),
  pub readonly facing: F32 = 1,
  pub readonly tilt: F32 = 0,
  pub readonly stride: F32 = 0,
  way: F32 = 1,
  is_casting: Bool = false,
  grains_due: F32 = 0,
  rng: Rng,
}

pub fn Cucumber.new(species: Species, gut: GutId, seed: Int) -> Cucumber {
  var rng = random.stream(seed, gut)
  Cucumber { species, gut, half_length: F32(rng.between(16, 21)), rng }
}

pub fn Cucumber.step(
  edit self,
  bed: Seabed,
  oxygen: Oxygen,
  is_welcome: Bool,
  seconds: F32,
) -> List<Act> {
  // It uses only its own gut, does nothing while it swims, and leaves the bed empty.
  claim @gut == old @gut and every act in result { act.is_by(@gut) }
  claim if not @presence.may_carry() {
    result.is_empty() and if (old @presence).may_carry() { bed.guts[@gut].is_empty() }
  }

  // One that isn't welcome digs nothing. It only puts back what it has.
  claim if @presence == :feeding {
    is_welcome
  } else {
    every act in result { act is :pass(_, _) }
  }

  claim is_welcome or @presence.has_withdrawn_since(old @presence)

  if @presence == :away and is_welcome { @appear(bed) }
  @presence = @presence.next(is_welcome, bed.guts[@gut].is_empty(), @at.y - @ground(bed))
  if @presence == :away { return [] }

  @facing = @way.clamp(@facing - seconds * 1.4, @facing + seconds * 1.4)
  @turn_at_walls()
  if @presence.is_swimming() {
    @swim(seconds)
    return []
  }

  @walk(bed, seconds)
  @work(bed, oxygen, seconds)
}

// Neighbors in the herd come down far apart.
fn Cucumber.appear(edit self, bed: Seabed) {
  x = mix(40, F32(width - 40), shading.fract(F32(@gut) * 0.382 + F32(@rng.float()) * 0.1))
  @at = vec2(x, height_near(bed, x) + presence.far_above)
  @way = if @rng.chance(0.5) { -1 } else { 1 }
}

fn Cucumber.ground(self, bed: Seabed) -> F32 { height_near(bed, @at.x, radius: 12) }

fn Cucumber.mouth(self) -> F32 { @at.x + @facing * @half_length }

fn Cucumber.vent(self) -> F32 { @at.x - @facing * @half_length }

fn Cucumber.turn_at_walls(edit self) {
  if @at.x < @half_length + 4 { @way = 1 }
  if @at.x > F32(width) - @half_length - 4 { @way = -1 }
}

// It swims by flexing its whole body, so it rises and sinks in surges.
fn Cucumber.swim(edit self, seconds: F32) {
  climb: F32 = if @presence == :departing { 1 } else { -1 }
  @stride += seconds * 3
  @at += vec2(@facing * 1.5, climb * swimming_speed * (1 + @stride.sin() * 0.4)) * seconds
  @tilt = mix(@tilt, @facing * (climb * 0.3 + 0.15 + @stride.cos() * 0.2), seconds * 2)
}

fn Cucumber.walk(edit self, bed: Seabed, seconds: F32) {
  if not @is_casting {
    @at.x += @facing * walking_speed * seconds
    @stride += seconds * 4
  }

  rise = height_near(bed, @at.x + 12, radius: 5) - height_near(bed, @at.x - 12, radius: 5)
  @tilt = mix(@tilt, (rise / 24).atan(), seconds * 3)
  @at.y = mix(@at.y, @ground(bed), seconds * 4)
}

fn Cucumber.work(edit self, bed: Seabed, oxygen: Oxygen, seconds: F32) -> List<Act> {
  load = bed.guts[@gut].size
  was_casting = @is_casting
  @is_casting = @presence == :emptying or load >= gut_size or (was_casting and load > gut_size / 3)
  if was_casting and not @is_casting { @choose_way(oxygen) }

  var acts = List<Act>()
  @grains_due += seconds * grains_per_second * (if @is_casting { 2.5 } else { 1 })
  while @grains_due >= 1 {
    @grains_due -= 1
    reach = F32(@rng.between(-3, 3))
    if @is_casting {
      acts.push(:pass(@gut, terrain.landing_cell(bed, @vent() + reach * 0.5)))
    } else {
      acts.push(:swallow(@gut, bed.top(column_at(@mouth() + reach))))
    }
  }

  acts
}

// It turns round when it's about to walk into another.
pub fn Cucumber.give_way(edit self, other_x: F32) {
  is_in_the_way = 0 < (other_x - @at.x) * @way < @half_length + 26
  if is_in_the_way and @facing == @way { @way = -@way }
}

// It turns back for food, and once in a while for no reason.
fn Cucumber.choose_way(edit self, oxygen: Oxygen) {
  food_ahead = oxygen.food_near(column_at(@at.x + @way * 35))
  food_behind = oxygen.food_near(column_at(@at.x - @way * 35))
  if food_behind > food_ahead + 8 or @rng.chance(0.08) { @way = -@way }
}
