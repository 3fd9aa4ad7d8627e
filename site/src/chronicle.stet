// The true order of events. Each fall of ash, shell or food gets a number, which its grains carry.
import ./grain { Stuff }

pub table Material | label: Str | layer_rows: Size {
  ash              | "Ash"      | 4
  shell            | "Shell"    | 3
  food             | "Food"     | 2
}

// Each fall takes the next of its material's colors, so that neighbors can be told apart.
const ashes: [Stuff; 4] = [:red_ash, :blue_ash, :gold_ash, :violet_ash]
const shells: [Stuff; 2] = [:white_shell, :pink_shell]

// Handfuls of one material that come within this many years of each other are one event.
const pause_between_events = 25

pub data Event { number: Int, material: Material, stuff: Stuff, last_year: Int }

// `drops` counts every layer and handful, even one that only joins an event.
pub type Chronicle { pub readonly events: List<Event> = [], pub readonly drops: Int = 0 }
  // No two events share a number, so the geologist never takes two for one.
  claim every number, event in @events {
    event.number == number and event.material.comes_as(event.stuff)
  }

pub spec fn Material.comes_as(self, stuff: Stuff) -> Bool {
  match self {
    :ash => stuff is :red_ash | :blue_ash | :gold_ash | :violet_ash
    :shell => stuff is :white_shell | :pink_shell
    :food => stuff == :food
  }
}

pub fn Chronicle.new() -> Chronicle { Chronicle {} }

// What the next event of this material will be made of.
pub fn Chronicle.next_stuff(self, material: Material) -> Stuff {
  earlier = @events.count(event => event.material == material)
  match material {
    :ash => ashes[earlier % ashes.size]
    :shell => shells[earlier % shells.size]
    :food => :food
  }
}

pub fn Chronicle.begin(edit self, material: Material, year: Int) -> Event {
  event = Event { number: @events.size, material, stuff: @next_stuff(material), last_year: year }
  @events.push(event)
  @drops += 1
  event
}

// The event that a handful belongs to, which is the latest one if that's still going on.
pub fn Chronicle.begin_or_extend(edit self, material: Material, year: Int) -> Event {
  latest = @events.last() else return @begin(material, year)
  if latest.material != material or year - latest.last_year > pause_between_events {
    return @begin(material, year)
  }

  @events[latest.number].last_year = year
  @drops += 1
  @events[latest.number]
}
