// The title, and a few words on the state of the sea.
import ../draw/palette
import ../oxygen { Percent }
import ../world { World }
import ./pointer
import ./toolbar

data Report { year: Int, oxygen: Percent, animals: Int, is_still: Bool, is_full: Bool }

var latest: Report? = none

pub fn report(world: World) {
  @latest = Report {
    year: world.year,
    oxygen: world.oxygen.level,
    animals: world.fauna.stirring_count(),
    is_still: world.is_still(),
    is_full: world.is_full(),
  }
}

fn stirring(animals: Int, is_still: Bool) -> Text {
  if is_still { return "Nobody is stirring, so every stripe is kept." }
  if animals == 0 { return "Nobody is stirring." }
  "{animals.with_noun("animal is", "animals are")} stirring the mud."
}

pub view Heading() {
  <header class="heading">
    <h1>"Who Stirred the Seabed"</h1>
    if @latest is some(latest) {
      <p class="figures">"Year {latest.year.with_commas()} · oxygen {latest.oxygen}%"</p>
      <p class="stirring">{stirring(latest.animals, latest.is_still)}</p>
      if latest.is_full { <p>"The basin is full. Reload the page for a new one."</p> }
    }
    if @latest is not none and not pointer.has_ever_pressed and not toolbar.is_coring {
      <p class="invitation">"Press the water to sprinkle {toolbar.material.name}."</p>
    }
    if toolbar.lens == :date {
      <p class="legend">"Each turn of the rainbow is {palette.rainbow_years} years."</p>
    }
  </header>
}
