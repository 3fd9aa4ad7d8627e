import test_tabs { BrowserTab, css, wait }
import ../page_helpers { open_sea, play_for }

with test_tabs

fn head_counts(tab: BrowserTab) -> List<Text> { tab.texts(css(".animals .count")) }

fn are_on(tab: BrowserTab) -> List<Bool> { Kind.all.map(kind => tab.is_checked(kind.title)) }

test "each switch starts on, counts its kind, and sends it away or calls it back" {
  set_time_limit(6m)
  tab = open_sea()
  expect are_on(tab) == [true, true, true, true] and head_counts(tab) == ["3", "4", "5", "4"]

  tab.click("Green worms")
  tab.click("Fast forward")
  play_for(tab, 4s)
  expect are_on(tab) == [true, true, false, true] and head_counts(tab) == ["3", "4", "0", "4"]
  expect tab.texts(css(".animals-digging")) == ["11 animals are stirring the mud."]

  tab.press_in("Green worms", "space")
  play_for(tab, 3s)
  expect head_counts(tab) == ["3", "4", "5", "4"]

  for k, key in ["4", "5", "6", "7"] {
    tab.press(key)
    expect are_on(tab) == List.filled_by(4, other => other > k)
  }

  play_for(tab, 4s)
  expect head_counts(tab) == ["0", "0", "0", "0"]
  expect tab.texts(css(".animals-digging")) == ["Nobody is stirring."]
}

test "on a phone, the switches fit, and a finger works them" {
  set_time_limit(6m)
  tab = open_sea(360, 680, has_touch_screen: true)
  tab.tap(css(".animals .name", text: "Pink worms"))
  expect are_on(tab) == [true, true, true, false]
  expect not tab.overflows_horizontally(css(".toolbar, .animals label"))
}
