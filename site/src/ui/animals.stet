// A switch for each kind of animal, which shows how many of that kind are digging.
import ../record { Kind }
import ../world { World }
import ./swatch { Swatch }

pub var switches = [true; 4]
var counts: List<Int> = []

pub fn switch(kind: Kind) { @switches[Int(kind)] = not @switches[Int(kind)] }

pub fn count_in(world: World) {
  @counts = Kind.all.map(kind => world.fauna.digging_count_of(kind))
}

pub view AnimalSwitches() {
  <div class="animals" role="group" aria-label="Animals">
    for k, kind in Kind.all key k {
      <label>
        <input
          type="checkbox"
          role="switch"
          aria-label={kind.title}
          aria-describedby="count-{k}"
          checked={edit @switches[k]}
        />
        <span class="name">{kind.title}</span>
        <span class="count" id="count-{k}">
          <Swatch hex={kind.hex}/>
          if @counts.get(k) is some(count) { "{count}" }
        </span>
      </label>
    }
  </div>
}
