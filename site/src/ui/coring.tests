import test_tabs { css, wait }
import ../history
import ../page_helpers { open_sea, play_for, press_at, words_at }
import ./core_panel { shows_core_at }

with test_tabs

test "a tie has a ringed grain and a culprit, but isn't a swap, and the search goes on from it" {
  set_time_limit(6m)
  (tab, world) = (open_sea(1280, 720), history.world_today(1))
  tab.press("c")
  expect words_at(tab, world, 166) == [
    "The pink shell looks as old as the red ash, but it fell 35 years later, in 1,959.",
    "Green worms carried its deepest grain 17 rows down.",
  ]
  expect tab.count(css(".ring")) == 1 and tab.count(css(".tie.mixed-up")) == 0
  expect tab.has_text(css(".error"), "On average") and not tab.has_text(css(".error"), "swapped")

  tab.click("Next mix-up")
  wait(200ms)
  expect tab.texts(css(".verdict"))
    == ["The white shell looks older than the violet ash, but it fell 29 years later, in 1,773."]
  expect shows_core_at(tab, world.bed, 177)
}

test "a reading stays as it was while the years pass, until the core is taken again" {
  set_time_limit(6m)
  (tab, world) = (open_sea(1280, 720), history.world_today(1))
  tab.press("c")
  _ = words_at(tab, world, 203)
  (words, grains) =
    (tab.texts(css(".core")), tab.attribute(css(".found .stuff-pale_mud path"), "d"))
  play_for(tab, 10s)
  expect tab.has_text(css(".figures"), "Year 2,350") and tab.texts(css(".core")) == words
  expect tab.attribute(css(".found .stuff-pale_mud path"), "d") == grains
  expect tab.has_text(css(".error"), "misdates it by 27 years.")

  _ = words_at(tab, world, 203)
  expect tab.has_text(css(".error"), "misdates it by 29 years.")
}

test "after a core from the bottom of the bed, the next mix-up is from the surface" {
  set_time_limit(6m)
  (tab, world) = (open_sea(1280, 720), history.world_today(1))
  tab.press("c")
  tab.scroll_by(css("canvas"), 0.0, 900.0)
  wait(200ms)

  // This is five rows over the bedrock, in column 60.
  press_at(tab, 201, 552)
  expect tab.texts(css(".depth")) == ["40", "60", "80", "100", "120", "140", "160"]
  expect tab.texts(css(".true")).first() == "224 red ash"

  tab.click("Next mix-up")
  wait(200ms)
  expect shows_core_at(tab, world.bed, 77)
  expect tab.texts(css(".depth")) == ["0", "20", "40", "60", "80", "100", "120"]
  expect tab.texts(css(".culprit")) == ["Pink worms carried its deepest grain 7 rows down."]
}
