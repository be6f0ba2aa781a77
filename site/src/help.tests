import test_tabs { css, open_tab, role, wait }
import ./playing { corners, pinned_heart, swing_into_fish }

with test_tabs

test "the instructions open and close" {
  tab = open_tab("/")
  tab.press("?")
  expect tab.has_text(role(:dialog), "one hinge fewer")
  expect tab.has_text(role(:dialog), "Lay the loose pieces in the outline, and pin them there.")
  expect tab.has_text(role(:dialog), `"Do it for me" turns and swaps the pieces for you.`)
  tab.click("Got it")
  expect tab.count(role(:dialog)) == 0
}

test "the shortcuts do what the instructions say" {
  tab = pinned_heart()
  tab.focus("The blue piece")
  for key in ["r", "r", "l", "b"] { tab.press(key) }
  expect tab.is_disabled("Back to pinning")
  tab.press("ctrl+z")
  tab.press("h")
  wait(1s)
  expect corners(tab, ".mat .piece.blue") == [(-300, 500), (-400, 400), (-300, 300)]
  expect tab.count(css(".hinted")) == 1
}

test "no shortcut disturbs a solved puzzle" {
  tab = pinned_heart()
  swing_into_fish(tab)
  for key in ["r", "b", "h"] { tab.press(key) }
  for _ in 0..20 { tab.press("ctrl+z") }
  expect tab.has_text(role(:status), "Solved!") and tab.is_visible("2 of 2 hinges")
  expect tab.count(css(".hinted, .trace")) == 0
}

test "holding h gives one hint, and pressing it again gives the next" {
  tab = open_tab("/?puzzle=5-0")
  tab.key_down("h")
  for _ in 0..8 { tab.key_repeat("h") }
  tab.key_up("h")
  expect tab.count(css(".hinted")) == 1 and tab.count(css(".hinted.red")) == 1
  tab.press("h")
  expect tab.count(css(".hinted")) == 2 and tab.count(css(".hinted.yellow")) == 1
}

test "whichever key asks for a hint, each press gives one, however long it's held" {
  set_time_limit(120s)
  (key, repeats) = (each("h", "enter", "space"), each(0, 1, 8))
  tab = open_tab("/?puzzle=5-0")
  tab.focus("Hint")
  for presses in 1..=2 {
    tab.key_down(key)
    for _ in 0..repeats { tab.key_repeat(key) }
    tab.key_up(key)
    expect tab.count(css(".hinted")) == presses
  }
}

test "a held key goes on turning a piece, and on undoing" {
  tab = open_tab("/")
  tab.key_down("r")
  tab.key_repeat("r")
  tab.key_up("r")
  tab.key_down("ctrl")
  tab.key_down("z")
  expect tab.is_enabled("Undo")
  tab.key_repeat("z")
  expect tab.is_disabled("Undo")
}
