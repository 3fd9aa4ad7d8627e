// Where a label goes in the window. Everything here is in whole pixels, with y running down.

pub data Span { start: Int, size: Int }
pub data Box { across: Span, down: Span }

fn Span.end(self) -> Int { @start + @size }

// It's 0 if they touch, and less if they overlap.
fn Span.gap_to(self, other: Span) -> Int { max(other.start - @end(), @start - other.end()) }

fn Box.gap_to(self, other: Box) -> Int {
  max(@across.gap_to(other.across), @down.gap_to(other.down))
}

fn Box.covers_any(self, others: [Box]) -> Bool { others.any(other => @gap_to(other) < 0) }

spec fn Span.is_in(self, window: Span) -> Bool {
  window.start <= @start and @start + @size <= window.start + window.size
}

spec fn Span.misses(self, other: Span) -> Bool {
  @start + @size <= other.start or other.start + other.size <= @start
}

spec fn Box.is_in(self, window: Box) -> Bool {
  @across.is_in(window.across) and @down.is_in(window.down)
}

spec fn Box.is_clear_of(self, others: [Box]) -> Bool {
  every other in others { @across.misses(other.across) or @down.misses(other.down) }
}

// The places worth trying in one direction: where it's wanted, and up against each edge.
fn stops(wanted: Span, window: Span, others: [Span]) -> List<Span> {
  claim every stop in result {
    stop.size == wanted.size and (stop.is_in(window) or wanted.size > window.size)
  }

  claim if wanted.size <= window.size { result.has(Span { ..wanted, start: window.start }) }
  claim every other in others {
    spec after = Span { ..wanted, start: other.start + other.size }
    if after.is_in(window) { result.has(after) }
  }

  last = window.end() - wanted.size
  starts = [wanted.start, window.start, last]
    + others.map(other => other.end())
    + others.map(other => other.start - wanted.size)
  starts.map(start => Span { ..wanted, start: max(min(start, last), window.start) })
}

// Where a span ends up if it slides back until it meets another, or the window's edge.
spec fn Span.slid_back(self, window: Span, others: [Span]) -> Span {
  claim result.size == @size
  claim if window.start <= @start { window.start <= result.start <= @start }
  claim result.start == window.start
    or any other in others { result.start == other.start + other.size }
  claim every other in others {
    if other.start + other.size <= @start { other.start + other.size <= result.start }
  }

  latest = others.last() else return Span { ..self, start: window.start }
  slid = @slid_back(window, others[..others.size - 1])
  end = Int.of(latest.start + latest.size) else return slid
  if slid.start < end <= @start { Span { ..self, start: end } } else { slid }
}

// Moves a label from where it's `wanted`, to keep it clear of the panels. If it has to cover one,
// it tries to spare the `answers` in them. After that, it keeps off the pointer, but close to it.
pub fn place(wanted: Box, window: Box, pointer: Box, panels: [Box], answers: [Box]) -> Box {
  claim result.across.size == wanted.across.size and result.down.size == wanted.down.size
  claim if wanted.across.size <= window.across.size and wanted.down.size <= window.down.size {
    result.is_in(window)
  }

  claim every spot: Box {
    if spot.across.size == wanted.across.size
        and spot.down.size == wanted.down.size
        and spot.is_in(window)
        and spot.is_clear_of(panels) {
      result.is_clear_of(panels)
    }
  }

  others = panels + answers + [pointer]
  acrosses = stops(wanted.across, window.across, others.map(other => other.across))
  downs = stops(wanted.down, window.down, others.map(other => other.down))
  spots = acrosses.flat_map(across => downs.map(down => Box { across, down }))

  // A label that has room anywhere still has it once it has slid left and up as far as it can.
  prove every spot: Box {
    if spot.across.size == wanted.across.size
        and spot.down.size == wanted.down.size
        and spot.is_in(window)
        and spot.is_clear_of(panels) {
      spec slid = Box {
        across: spot.across.slid_back(window.across, others.map(other => other.across)),
        down: spot.down.slid_back(window.down, others.map(other => other.down)),
      }

      slid.is_clear_of(panels)
        and acrosses.has(slid.across)
        and downs.has(slid.down)
        and spots.has(slid)
    }
  }

  spots.min_by(
    spot => (
      spot.covers_any(panels),
      spot.covers_any(answers),
      spot.covers_any([pointer]),
      spot.gap_to(pointer),
      (spot.across.start - wanted.across.start).abs() + (spot.down.start - wanted.down.start).abs(),
    )
  ) else panic("there's always a spot")
}
