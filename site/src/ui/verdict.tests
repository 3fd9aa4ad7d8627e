import test_tabs { css, wait }
import ../geologist/misreading { mixups_among }
import ../grain { Stuff }
import ../helpers { surface_core }
import ../history
import ../page_helpers { drag_through, open_sea, play_for, point_at_cell, words_at }
import ../record { unmoved }
import ../stick

fn mark(stuff: Stuff, true_year: Int, apparent_year: Int) -> Mark {
  Mark { event: true_year, stuff, true_year, apparent_year, grains: 9 }
}

fn verdict_on(marks: [Mark]) -> Text { verdict(marks, misreading_among(marks)) }

test "the verdict names the worst mix-up, if there's one" {
  (red, shell) = (mark(:red_ash, 100, 90), mark(:white_shell, 130, 95))
  expect verdict_on([red]) == "There are too few events here to put in order."
  expect verdict_on([red, shell]) == "All 2 events read in their true order."
  expect verdict_on([red, shell, mark(:food, 170, 60)])
    == "The food looks older than the white shell, but it fell 40 years later, in 170."
}

test "every swapped pair is counted, a tie isn't, and the worst can come last" {
  marks = [
    mark(:red_ash, 100, 90),
    mark(:white_shell, 130, 85),
    mark(:food, 170, 85),
    mark(:blue_ash, 300, 290),
    mark(:pink_shell, 301, 80),
  ]
  expect error_note(Core(Seabed(), Cell { x: 0, row: 0 }), mixups_among(marks))
    == "6 pairs of events are swapped. On average, a grain's depth misdates it by 0 years."
  expect verdict_on(marks)
    == "The pink shell looks older than the blue ash, but it fell 1 year later, in 301."
}

test "events that look the same age, or fell in the same year, aren't said to be in order" {
  red = mark(:red_ash, 100, 90)
  expect verdict_on([red, mark(:white_shell, 130, 90)])
    == "The white shell looks as old as the red ash, but it fell 30 years later, in 130."
  expect verdict_on([red, mark(:white_shell, 100, 40)])
    == "The white shell looks older than the red ash, but they fell in the same year, 100."
  expect verdict_on([red, mark(:white_shell, 100, 90)]) == "All 2 events read in their true order."
}

test "two falls of the same stuff aren't both called by its name" {
  expect verdict_on([mark(:food, 100, 90), mark(:food, 120, 60)])
    == "One fall of food looks older than another, but it fell 20 years later, in 120."
}

type Year = Int where 0 <= it <= 3

test "the verdict is good just when her dates rank the events as the true ones do" (
  first: (Stuff, Year, Year),
  second: (Stuff, Year, Year),
  others: List<(Stuff, Year, Year)>,
) {
  marks = ([first, second] + others).map(((stuff, fell, looks)) => mark(stuff, fell, looks))
  true_ranks = marks.map(own => marks.count(other => other.true_year < own.true_year))
  her_ranks = marks.map(own => marks.count(other => other.apparent_year < own.apparent_year))
  said = verdict_on(marks)
  expect said.starts_with("All") == (her_ranks == true_ranks)
  expect Stuff.all.all(stuff => said.split_text(stuff.label).list().size <= 2)
}

// The colors come round again, so only its date tells a fall from another of the same stuff.
test "a verdict that names two events ends with the true date of the one that looks too old" (
  start: u16,
  falls: List<(Stuff, Year, Year)>,
) {
  marks = falls.map(((stuff, fell, looks)) => mark(stuff, Int(start) + fell, Int(start) + looks))
  too_old = misreading_among(marks)?.later else return
  expect verdict_on(marks).ends_with(" {too_old.true_year.with_commas()}.")
}

// Ten layers have fallen on the opening sea, ten years apart.
fn crowded_core() -> Core {
  var world = history.world_today(1)
  for k in 0..10 {
    world.drop_layer(if k % 2 == 0 { :ash } else { :shell })
    world.pass_years(10)
  }

  world.pass_years(2390 - world.year)
  surface_core(world.bed, 207)
}

test "a crowded core isn't called right when two of its thinner events are swapped" {
  set_time_limit(2m)
  marks = marks_in(crowded_core())
  expect verdict_on(marks).contains("looks older than")
  expect marks.size == 15
}

test "the culprit's line gives its own total, and not the grain's" {
  record = unmoved.with_move(:lifter, 9).with_move(:cucumber, -1)
  expect accusation(record) == "Sea cucumbers carried its deepest grain 1 row down."
  expect accusation(record.with_move(:cucumber, 1))
    == "No animal is to blame for its deepest grain."
}

const stirred_here = "You have stirred here, which may be the cause."

test "after a drag from column 100 to 250, the stick is mentioned by the misread cores at 90 to 260" {
  set_time_limit(2m)
  var world = history.world_today(1)
  (from, to) = (Cell { x: 100, row: 145 }, Cell { x: 250, row: 145 })
  world.stir_with_stick([from] + stick.path_between(from, to))
  for x in 0..seabed.width {
    sample = surface_core(world.bed, x)
    is_misread = not verdict_on(marks_in(sample)).starts_with("All")
    is_mentioned = blame(Reading(sample)).has(stirred_here)
    expect (x, is_mentioned) == (x, is_misread and 90 <= x <= 260)
  }
}

test "after a drag of the stick, a misread core along it says so, and no other does"
    with test_tabs {
  set_time_limit(6m)
  (tab, world) = (open_sea(1280, 720), history.world_today(1))
  tab.press("c")
  expect words_at(tab, world, 160) == ["All 9 events read in their true order."]
  expect words_at(tab, world, 203) == [
    "The white shell looks older than the violet ash, but it fell 30 years later, in 1,774.",
    "Green worms carried its deepest grain 20 rows down.",
  ]

  tab.press("s")
  drag_through(tab, world, [(100, 145), (250, 145)])
  tab.press("c")
  expect words_at(tab, world, 80)[1..] == ["Pink worms carried its deepest grain 7 rows down."]
  expect words_at(tab, world, 192) == ["All 9 events read in their true order."]
  expect words_at(tab, world, 160)[1..]
    == ["Green worms carried its deepest grain 16 rows down.", stirred_here]
  expect words_at(tab, world, 203)[2..] == [stirred_here]
}

test "one stirred cell at a core's edge is enough, even a century later" with test_tabs {
  set_time_limit(6m)
  (tab, world) = (open_sea(1280, 720), history.world_today(1))
  tab.press("s")
  drag_through(tab, world, [(213, 155)])
  tab.press("c")
  expect words_at(tab, world, 203)[1..]
    == ["Green worms carried its deepest grain 20 rows down.", stirred_here]

  play_for(tab, 10s)
  expect words_at(tab, world, 203)[2..] == [stirred_here]
  expect tab.has_text(css(".figures"), "Year 2,350")
}

test "a press beside a core, in its airless mud or in the water over it doesn't count"
    with test_tabs {
  set_time_limit(6m)
  (tab, world) = (open_sea(1280, 720), history.world_today(1))
  tab.press("c")
  before = words_at(tab, world, 203)
  tab.press("s")
  for cell in [(214, 155), (203, 80), (203, 190)] { drag_through(tab, world, [cell]) }
  tab.press("c")
  expect before.size == 2 and words_at(tab, world, 203) == before

  // Nor does the ring count when it only hovers there.
  tab.press("s")
  point_at_cell(tab, world, 203, 155)
  wait(200ms)
  tab.press("c")
  expect words_at(tab, world, 203) == before
}

test "with only the sea cucumbers on, the verdicts show that the mix-ups are older than the drops"
    with test_tabs {
  set_time_limit(6m)
  (tab, world) = (open_sea(1280, 720), history.world_today(1))
  for key in ["5", "6", "7"] { tab.press(key) }

  // Each frame is a year.
  tab.press("p")
  wait(15s)
  tab.press("l")
  wait(2s)
  for key in ["2", "l"] { tab.press(key) }
  wait(30s)
  for key in ["p", "c"] { tab.press(key) }
  drag_through(tab, world, [(192, 190)])
  expect tab.has_text(css(".figures"), "Year 2,720")
  for press in 0..14 {
    tab.click("Next mix-up")
    wait(100ms)
    [verdict] = tab.texts(css(".verdict")) else panic("there's one verdict")
    if press == 0 {
      expect verdict
        == "The white shell looks older than the violet ash, but it fell 30 years later, in 1,774."
    }

    year = verdict.cut_last(' ').1?.replace(",", "").strip_suffix(".")?.to_int()
    expect (verdict, year is some(fell) and fell < 2250) == (verdict, true)
  }

  tab.press("?")
  for advice in [
    "note the year",
    "older mix-up may be any kind's work",
    "Some kinds may swap nothing",
  ] {
    expect tab.has_text(css(".guide"), advice)
  }
}
