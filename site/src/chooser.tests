import test_tabs { css, open_tab }
import ./playing { corners, pinned_heart, swing_into_fish }

with test_tabs

test "each size gives a fresh puzzle with that many pieces, which its address brings back" {
  set_time_limit(120s)
  count = each(3..=7)
  tab = pinned_heart()
  tab.click("{count} pieces")
  expect tab.count(css(".mat .piece")) == count and tab.is_visible("0 of {count - 1} hinges")
  expect tab.texts(css("[aria-pressed=true]")) == ["{count}"] and tab.is_disabled("Undo")
  expect tab.texts(css(".caption")) != ["heart", "fish"]
  friend = open_tab(tab.address(), browser: "friend")
  expect friend.texts(css(".caption")) == tab.texts(css(".caption"))
  expect corners(friend, ".mat .piece.red") == corners(tab, ".mat .piece.red")
}

test "Back returns to the last puzzle, though it has fewer pieces" {
  tab = open_tab("/")
  tab.click("Classic")
  expect tab.texts(css(".caption")) == ["triangle", "square"]
  tab.press_in("The green piece", "enter")
  tab.back()
  expect tab.texts(css(".caption")) == ["heart", "fish"] and tab.is_visible("Turn red left")
}

test "a solved puzzle leads to another of the same size" {
  tab = pinned_heart()
  swing_into_fish(tab)
  tab.click("Next puzzle")
  expect tab.is_visible("0 of 2 hinges") and tab.address() != "/?puzzle=3-34"
}

test "a broken link says so, and opens the first puzzle" {
  tab = open_tab("/?puzzle=99-1")
  expect tab.is_visible("That link has no puzzle, so here's another.")
  expect tab.address() == "/?puzzle=3-34"
}

test "hinges are still there after a reload, and after a slip onto another puzzle" {
  tab = pinned_heart()
  if each(true, false) {
    tab.reload()
  } else {
    tab.click("Classic")
    tab.back()
  }

  expect tab.is_visible("2 of 2 hinges")
}
