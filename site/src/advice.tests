import test_tabs { css, open_tab, role, wait }
import ./playing { corners, pinned_heart }

with test_tabs

test "hints show each piece's place, and then lead from wrong hinges to right ones" {
  tab = open_tab("/")
  tab.click("Pin red and yellow at corner 1")
  tab.click("Pin red and blue at corner 6")
  tab.click("Turn red left")
  tab.click("Hint")
  expect tab.is_visible(
    "These hinges can't make the fish. The outline now shows a place for the red piece."
  )
  expect tab.count(css(".hinted")) == 1
  for _ in 0..3 { tab.click("Hint") }
  expect corners(tab, ".hinted.blue") == [(200, 100), (300, 200), (200, 300)]
  expect tab.has_text(role(:status), "Take out the marked hinge, between red and blue.")
  expect tab.attribute(css(".beacon"), "cx") == "-100"
  tab.click("Unpin red and blue at corner 6")
  expect tab.count(css(".beacon")) == 0
  tab.click("Hint")
  expect tab.is_visible("Pin yellow and blue at the marked corner.")
  expect tab.attribute(css(".beacon"), "cx") == "-300"
  tab.click("Pin yellow and blue at corner 4")
  tab.click("Hint")
  expect tab.is_visible("Your hinges can make the fish. Swing each piece onto its color.")
}

test "starting over clears the hinges and the hints, and Undo brings back just the hinges" {
  tab = pinned_heart()
  tab.click("Hint")
  tab.click("Start over")
  expect tab.count(css(".hinted")) == 0 and tab.is_visible("0 of 2 hinges")
  expect tab.has_text(role(:status), "Click a ring")
  tab.click("Undo")
  expect tab.count(css(".hinted")) == 0 and tab.is_visible("2 of 2 hinges")
}

test "the answer replaces wrong hinges, and plays from the first figure" {
  tab = open_tab("/")
  tab.click("Pin red and blue at corner 6")
  tab.click("Answer")
  expect tab.is_visible("Here's one way the heart swings into the fish.")
  wait(1s)
  expect corners(tab, ".mat .piece.blue") == [(-100, 300), (-200, 400), (-300, 300)]
  wait(4.6s)
  expect corners(tab, ".mat .piece.blue") == [(200, 100), (300, 200), (200, 300)]
  expect tab.is_visible("2 of 2 hinges") and tab.is_disabled("Hint")
}
