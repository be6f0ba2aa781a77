import test_tabs { BrowserTab, css, open_tab }
import ./playing { corners, pinned_heart, swing_into_fish, work_on_mat }

with test_tabs

test "each size gives a fresh puzzle with that many pieces, which its address brings back" {
  set_time_limit(120s)
  count = each(3..=7)
  tab = pinned_heart()
  tab.click("{count} pieces")
  expect tab.count(css(".mat .piece")) == count and tab.is_visible("0 of {count - 1} hinges")
  expect tab.texts(css("[aria-pressed=true]")) == ["{count}"] and tab.is_disabled("Undo")
  expect tab.texts(css(".caption")) != ["heart", "fish"]
  friend = open_tab(tab.address(), browser: "friend")
  expect friend.texts(css(".caption")) == tab.texts(css(".caption"))
  expect corners(friend, ".mat .piece.red") == corners(tab, ".mat .piece.red")
}

test "a link that was shared still opens its figures" {
  (address, title) = each(("3-4", "peanut to magnet"), ("4-36", "rosebud to trophy"))
  expect open_tab("/?puzzle={address}").texts(css(".bench h2")) == [title]
}

test "Back returns to the last puzzle, though it has fewer pieces" {
  tab = open_tab("/")
  tab.click("Classic")
  expect tab.texts(css(".caption")) == ["triangle", "square"]
  tab.press_in("The green piece", "enter")
  tab.back()
  expect tab.texts(css(".caption")) == ["heart", "fish"] and tab.is_visible("Turn red left")
}

test "a solved puzzle leads to another of the same size" {
  tab = pinned_heart()
  swing_into_fish(tab)
  tab.click("Next puzzle")
  expect tab.is_visible("0 of 2 hinges") and tab.address() != "/?puzzle=3-34"
}

test "a broken link says so, and opens the first puzzle" {
  tab = open_tab("/?puzzle=99-1")
  expect tab.is_visible("That link has no puzzle, so here's another.")
  expect tab.address() == "/?puzzle=3-34"
}

test "hinges are still there after a reload, and after a slip onto another puzzle" {
  tab = pinned_heart()
  if each(true, false) {
    tab.reload()
  } else {
    tab.click("Classic")
    tab.back()
  }

  expect tab.is_visible("2 of 2 hinges")
}

test "pressing Classic while it's open keeps the board, and starts Undo and the hints afresh" {
  tab = open_tab("/?puzzle=classic")
  tab.click("Pin red and yellow at corner 1")
  tab.click("Hint")
  expect tab.is_enabled("Undo") and tab.count(css(".hinted")) == 1
  tab.click("Classic")
  expect tab.is_visible("1 of 3 hinges")
  expect tab.is_disabled("Undo") and tab.count(css(".hinted")) == 0
}

type Return = reload | back | link

fn leave_and_return(tab: BrowserTab, way: Return) {
  match way {
    :reload => tab.reload()
    :back => {
      tab.click("Classic")
      tab.back()
    }
    :link => {
      tab.visit("/?puzzle=classic")
      tab.click("Turn red left")
      tab.visit("/?puzzle=3-34")
    }
  }
}

test "after any kind of move, the mat is as it was left, however the player comes back to it" {
  set_time_limit(240s)
  way = each(Return.reload, Return.back, Return.link)
  tab = open_tab("/")
  tab.set_frame_rate(10)

  // With no hinges, this leaves just the red piece in the fish.
  swing_into_fish(tab)
  rounds: List<List<Text>> = [
    [],
    ["Back to pinning"],
    ["Pin red and blue at corner 6"],
    ["Turn red right", "Undo"],
    ["Unpin red and blue at corner 6"],
    ["Turn red right"],
    ["Start over"],
  ]
  for moves in rounds {
    for move in moves { tab.click(move) }
    work = work_on_mat(tab)
    leave_and_return(tab, way)
    expect work_on_mat(tab) == work
  }
}

test "a piece that was left in the outline is still in it, though the window has changed shape" {
  tab = open_tab("/")
  swing_into_fish(tab)
  tab.click("Classic")
  tab.resize(390, 800)
  if each(true, false) { tab.back() } else { tab.visit("/?puzzle=3-34") }
  expect corners(tab, ".second-figure")[0] == (-500, 600)
  expect tab.has_text(css(".bench [role=status]"), "1 of 3 in the fish.")
}

test "a solved puzzle opens empty, and each tab keeps its own work" {
  (first, second) = (pinned_heart(), pinned_heart())
  swing_into_fish(first)
  first.reload()
  second.reload()
  expect first.is_visible("0 of 2 hinges") and second.is_visible("2 of 2 hinges")
}

test "a puzzle can be played when its draft can't be read or saved" {
  tab = open_tab("/")
  tab.store(:session, "draft/3-34", "[")
  tab.reload()
  tab.set_storage_full(true)
  tab.click("Pin red and yellow at corner 1")
  expect tab.is_visible("1 of 2 hinges")
}

test "a board that can't be saved gets no warning, and an older one doesn't come back for it" {
  set_time_limit(120s)
  tab = open_tab("/?puzzle=3-34")
  tab.click("Pin red and yellow at corner 1")
  tab.set_storage_full(true)
  tab.click("Pin yellow and blue at corner 4")
  expect tab.is_visible("2 of 2 hinges")
  expect tab.screen() == pinned_heart(browser: "with room").screen()
  tab.reload()
  expect tab.is_visible("0 of 2 hinges")
}
