// The title, and a few words on the state of the sea.
import shading { Vec2 }
import ../chronicle { Material }
import ../draw/palette
import ../oxygen { Percent }
import ../record { Kind }
import ../world { World }
import ./stick_tool
import ./swatch { Swatch }
import ./toolbar

data Report {
  year: Int,
  oxygen: Percent,
  animals: Int,
  is_still: Bool,
  is_full: Bool,
  is_too_thick: Bool,
  has_been_sprinkled: Bool,
}

var latest: Report? = none

pub fn report(world: World) { @latest = Report(world) }

fn Report.new(world: World) -> Report {
  Report {
    year: world.year,
    oxygen: world.oxygen.level,
    animals: world.fauna.digging_count(),
    is_still: world.is_still(),
    is_full: world.is_full(),
    is_too_thick: world.is_too_thick(),
    has_been_sprinkled: world.has_been_sprinkled,
  }
}

// Why nothing more can be dropped, if that's so.
fn Report.notices(self) -> List<Text> {
  var notices = List<Text>()
  if @is_full {
    notices.push("The basin is full. Reload the page for a new one.")
  }

  if @is_too_thick {
    notices.push("The water is too thick for more. Let it settle.")
  }

  notices
}

fn animals_digging(animals: Int, is_still: Bool) -> Text {
  if is_still { return "Nobody is stirring, so every stripe is kept." }
  if animals == 0 { return "Nobody is stirring." }
  "{animals.with_noun("animal is", "animals are")} stirring the mud."
}

pub view Heading() {
  <header class="heading panel">
    <h1>"Who Stirred the Seabed"</h1>
    if @latest is some(latest) {
      <p class="figures">"Year {latest.year.with_commas()} · oxygen {latest.oxygen}%"</p>
      <p class="animals-digging">{animals_digging(latest.animals, latest.is_still)}</p>
      for notice in latest.notices() { <p>{notice}</p> }
    }
    if @latest is some(latest) and not latest.has_been_sprinkled and toolbar.tool == :sprinkler {
      <p class="invitation">"Press the water to sprinkle {toolbar.material.name}."</p>
    }
    if stick_tool.has_met_airless_mud {
      <p class="airless" role="status">"Mud without oxygen can't be stirred."</p>
    }
    if toolbar.lens == :date {
      <p class="legend">"Each turn of the rainbow is {palette.rainbow_years} years."</p>
    }
    if toolbar.lens == :last_animal { <LastAnimalLegend/> }
  </header>
}

view LastAnimalLegend() {
  <div class="legend">
    <p>"Each grain was last moved by:"</p>
    <ul>
      for kind in Kind.all { <li><Swatch hex={kind.hex}/>{kind.title}</li> }
      <li><Swatch hex={palette.unmoved_hex}/>"No animal"</li>
    </ul>
  </div>
}

spec fn takes_layer(world: World, material: Material) -> Bool {
  var after = world
  after.drop_layer(material)
  after.snow.flakes.size > world.snow.flakes.size
}

spec fn takes_handful(world: World, material: Material, at: Vec2) -> Bool {
  var after = world
  after.sprinkle(material, at, 1)
  after.snow.flakes.size > world.snow.flakes.size
}

// A layer or a handful is ignored just when the heading gives a reason.
pub proof fn explains_every_refusal(world: World, material: Material, at: Vec2) {
  claim Report(world).notices().is_empty() == takes_layer(world, material)
  claim Report(world).notices().is_empty() == takes_handful(world, material, at)
}
