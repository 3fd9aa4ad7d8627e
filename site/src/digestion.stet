// An animal passes old grains as it digs new ones. Where rotting food has left no oxygen to dig in,
// it would keep them for ever, so this notices when they're overdue.
import ./grain { Grain, Morsel }

// That's 200 years, which is longer than a meal takes while there's something to dig.
const most_seconds: F32 = 20

// One grain is timed, from when it's the newest in the gut until it has come out.
pub type Digestion { timed: Grain? = none, seconds: F32 = 0 }

pub fn Digestion.new() -> Digestion { Digestion {} }

pub fn Digestion.watch(edit self, gut: [Morsel], seconds: F32) {
  if @timed is some(grain) and gut.any(morsel => morsel.grain.as_fallen() == grain) {
    @seconds += seconds
  } else {
    (@timed, @seconds) = (gut.last().map(morsel => morsel.grain.as_fallen()), 0)
  }
}

pub fn Digestion.is_overdue(self) -> Bool { @seconds > most_seconds }
