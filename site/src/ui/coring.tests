import test_tabs { css, wait }
import ../history
import ../page_helpers { drag_through, open_sea, play_for, point_at_cell, press_at, words_at }
import ./core_panel { shows_core_at }

with test_tabs

const stirred_here = "You have stirred here, which may be the cause."

test "after a drag of the stick, a misread core along it says so, and no other does" {
  set_time_limit(6m)
  (tab, world) = (open_sea(1280, 720), history.world_today(1))
  tab.press("c")
  expect words_at(tab, world, 160) == ["All 9 events read in their true order."]
  expect words_at(tab, world, 203) == [
    "The white shell looks older than the violet ash, but it fell 30 years later, in 1,774.",
    "Green worms carried its deepest grain 20 rows down.",
  ]

  tab.press("s")
  drag_through(tab, world, [(100, 145), (250, 145)])
  tab.press("c")
  expect words_at(tab, world, 80)[1..] == ["Pink worms carried its deepest grain 7 rows down."]
  expect words_at(tab, world, 192) == ["All 9 events read in their true order."]
  expect words_at(tab, world, 160)[1..]
    == ["Green worms carried its deepest grain 16 rows down.", stirred_here]
  expect words_at(tab, world, 203)[2..] == [stirred_here]
}

test "one stirred cell at a core's edge is enough, even a century later" {
  set_time_limit(6m)
  (tab, world) = (open_sea(1280, 720), history.world_today(1))
  tab.press("s")
  drag_through(tab, world, [(213, 155)])
  tab.press("c")
  expect words_at(tab, world, 203)[1..]
    == ["Green worms carried its deepest grain 20 rows down.", stirred_here]

  play_for(tab, 10s)
  expect words_at(tab, world, 203)[2..] == [stirred_here]
  expect tab.has_text(css(".figures"), "Year 2,350")
}

test "a press beside a core, in its airless mud or in the water over it doesn't count" {
  set_time_limit(6m)
  (tab, world) = (open_sea(1280, 720), history.world_today(1))
  tab.press("c")
  before = words_at(tab, world, 203)
  tab.press("s")
  for cell in [(214, 155), (203, 80), (203, 190)] { drag_through(tab, world, [cell]) }
  tab.press("c")
  expect before.size == 2 and words_at(tab, world, 203) == before

  // Nor does the ring count when it only hovers there.
  tab.press("s")
  point_at_cell(tab, world, 203, 155)
  wait(200ms)
  tab.press("c")
  expect words_at(tab, world, 203) == before
}

test "with only the sea cucumbers on, the verdicts show that the mix-ups are older than the drops" {
  set_time_limit(6m)
  (tab, world) = (open_sea(1280, 720), history.world_today(1))
  for key in ["5", "6", "7"] { tab.press(key) }

  // Each frame is a year.
  tab.press("p")
  wait(15s)
  tab.press("l")
  wait(2s)
  for key in ["2", "l"] { tab.press(key) }
  wait(30s)
  for key in ["p", "c"] { tab.press(key) }
  drag_through(tab, world, [(192, 190)])
  expect tab.has_text(css(".figures"), "Year 2,720")
  for press in 0..14 {
    tab.click("Next mix-up")
    wait(100ms)
    [verdict] = tab.texts(css(".verdict")) else panic("there's one verdict")
    if press == 0 {
      expect verdict
        == "The white shell looks older than the violet ash, but it fell 30 years later, in 1,774."
    }

    year = verdict.cut_last(' ').1?.replace(",", "").strip_suffix(".")?.to_int()
    expect (verdict, year is some(fell) and fell < 2250) == (verdict, true)
  }

  tab.press("?")
  for advice in [
    "note the year",
    "older mix-up may be any kind's work",
    "Some kinds may swap nothing",
  ] {
    expect tab.has_text(css(".guide"), advice)
  }
}

test "a tie has a ringed grain and a culprit, but isn't a swap, and the search goes on from it" {
  set_time_limit(6m)
  (tab, world) = (open_sea(1280, 720), history.world_today(1))
  tab.press("c")
  expect words_at(tab, world, 166) == [
    "The pink shell looks as old as the red ash, but it fell 35 years later, in 1,959.",
    "Green worms carried its deepest grain 17 rows down.",
  ]
  expect tab.count(css(".ring")) == 1 and tab.count(css(".tie.mixed-up")) == 0
  expect tab.has_text(css(".error"), "On average") and not tab.has_text(css(".error"), "swapped")

  tab.click("Next mix-up")
  wait(200ms)
  expect tab.texts(css(".verdict"))
    == ["The white shell looks older than the violet ash, but it fell 29 years later, in 1,773."]
  expect shows_core_at(tab, world.bed, 177)
}

test "a reading stays as it was while the years pass, until the core is taken again" {
  set_time_limit(6m)
  (tab, world) = (open_sea(1280, 720), history.world_today(1))
  tab.press("c")
  _ = words_at(tab, world, 203)
  (words, grains) =
    (tab.texts(css(".core")), tab.attribute(css(".found .stuff-pale_mud path"), "d"))
  play_for(tab, 10s)
  expect tab.has_text(css(".figures"), "Year 2,350") and tab.texts(css(".core")) == words
  expect tab.attribute(css(".found .stuff-pale_mud path"), "d") == grains
  expect tab.has_text(css(".error"), "misdates it by 27 years.")

  _ = words_at(tab, world, 203)
  expect tab.has_text(css(".error"), "misdates it by 29 years.")
}

test "after a core from the bottom of the bed, the next mix-up is from the surface" {
  set_time_limit(6m)
  (tab, world) = (open_sea(1280, 720), history.world_today(1))
  tab.press("c")
  tab.scroll_by(css("canvas"), 0.0, 900.0)
  wait(200ms)

  // This is five rows over the bedrock, in column 60.
  press_at(tab, 201, 552)
  expect tab.texts(css(".depth")) == ["40", "60", "80", "100", "120", "140", "160"]
  expect tab.texts(css(".true")).first() == "224 red ash"

  tab.click("Next mix-up")
  wait(200ms)
  expect shows_core_at(tab, world.bed, 77)
  expect tab.texts(css(".depth")) == ["0", "20", "40", "60", "80", "100", "120"]
  expect tab.texts(css(".culprit")) == ["Pink worms carried its deepest grain 7 rows down."]
}
