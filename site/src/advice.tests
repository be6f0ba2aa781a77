import math { tau }
import test_tabs { BrowserTab, css, open_tab, role, wait }
import ./drawing { Paint }
import ./motion/vector { rounded }
import ./playing {
  blue, blue_at_home, blue_in_fish, corner_at, corners, exact_corners, middle, open_puzzle,
  pinned_heart, pins, press_ring, ring_at, sentence,
}

with test_tabs

test "hints show each piece's place, and then lead from wrong hinges to right ones" {
  tab = open_tab("/")
  tab.click("Pin red and yellow at corner 1")
  tab.click("Pin red and blue at corner 6")
  tab.click("Turn red left")
  tab.click("Hint")
  expect tab.is_visible(
    "These hinges can't make the fish. The outline now shows a place for the red piece."
  )
  expect tab.count(css(".hinted")) == 1
  for _ in 0..3 { tab.click("Hint") }
  expect corners(tab, ".hinted.blue") == blue_in_fish
  expect tab.has_text(role(:status), "Take out the marked hinge, between red and blue.")
  expect tab.attribute(css(".beacon"), "cx") == "-100"
  tab.click("Unpin red and blue at corner 6")
  expect tab.count(css(".beacon")) == 0
  tab.click("Hint")
  expect tab.is_visible("Your hinges can make the fish. Pin yellow and blue at the marked corner.")
  expect tab.attribute(css(".beacon"), "cx") == "-300"
  tab.click("Pin yellow and blue at corner 4")
  tab.click("Hint")
  expect tab.is_visible("Your hinges can make the fish. Swing each piece onto its color.")
}

test "starting over clears the hinges and the hints, and Undo brings back just the hinges" {
  tab = pinned_heart()
  tab.click("Hint")
  tab.click("Start over")
  expect tab.count(css(".hinted")) == 0 and tab.is_visible("0 of 2 hinges")
  expect tab.has_text(role(:status), "Click a ring")
  tab.click("Undo")
  expect tab.count(css(".hinted")) == 0 and tab.is_visible("2 of 2 hinges")
}

test "the answer replaces wrong hinges, and plays from the first figure" {
  tab = open_tab("/")
  tab.click("Pin red and blue at corner 6")
  tab.click("Answer")
  expect tab.is_visible("Here's one way the heart swings into the fish.")
  wait(1s)
  expect corners(tab, blue) == blue_at_home
  wait(4.6s)
  expect corners(tab, blue) == blue_in_fish
  expect tab.is_visible("2 of 2 hinges") and tab.is_disabled("Hint")
}

test "a paused answer asks to be played, and a reload brings back the player's own board" {
  set_time_limit(120s)
  tab = open_puzzle("3-34")
  pinned_at = corner_at(tab, 6)
  tab.click("Pin red and blue at corner 6")
  tab.click("Pause the loops")
  tab.click("Answer")
  expect sentence(tab) == "Play the loops to see how the heart swings into the fish."
  tab.click("Play the loops")
  expect sentence(tab) == "Here's one way the heart swings into the fish."
  tab.reload()
  expect tab.is_visible("1 of 2 hinges") and pins(tab) == [pinned_at]
  expect tab.is_disabled("Undo") and tab.count(css(".shelf li")) == 0
}

const can_make_ribbon = "Your hinges can make the ribbon."

fn marked_corner(tab: BrowserTab) -> Int {
  all = List.filled_by(tab.count(css(".socket")), i => i + 1)
  all.first_where(corner => corner_at(tab, corner) == middle(tab, ".beacon"))
    else panic("the mark isn't on a ring")
}

fn take_hint(tab: BrowserTab) -> Text {
  tab.click("Hint")
  sentence(tab)
}

test "hints follow a hinge that the puzzle's own answer doesn't have" {
  tab = open_tab("/?puzzle=3-0")
  press_ring(tab, ring_at(3), "Pin red and yellow")
  for color in ["red", "yellow", "blue"] {
    expect take_hint(tab)
      == "{can_make_ribbon} The outline now shows a place for the {color} piece."
  }

  expect take_hint(tab) == "{can_make_ribbon} Pin red and blue at the marked corner."
  expect marked_corner(tab) == 1
}

test "the answer has the player's hinge, though their chain isn't whole" {
  tab = open_tab("/?puzzle=3-0")
  expected = [3, 1].map(corner => corner_at(tab, corner))
  press_ring(tab, ring_at(3), "Pin red and yellow")
  tab.click("Answer")
  wait(1s)
  expect pins(tab) == expected
}

test "one hinge that no answer has is said not to work, and has to come out" {
  tab = open_tab("/?puzzle=3-34")
  press_ring(tab, ring_at(6), "Pin red and blue")
  expect take_hint(tab)
    == "These hinges can't make the fish. The outline now shows a place for the red piece."
  for _ in 0..2 { tab.click("Hint") }
  expect take_hint(tab)
    == "These hinges can't make the fish. Take out the marked hinge, between red and blue."
  expect marked_corner(tab) == 6
}

fn places(tab: BrowserTab) -> List<List<(Int, Int)>> {
  ["red", "yellow", "blue"].map(color => corners(tab, ".hinted.{color}"))
}

test "the places move only when they have to, and then the hint says so" {
  tab = open_tab("/?puzzle=3-0")
  for color in ["red", "yellow", "blue"] {
    expect take_hint(tab) == "The outline now shows a place for the {color} piece."
  }

  shown = places(tab)
  press_ring(tab, ring_at(4), "Pin red and yellow")
  expect take_hint(tab).starts_with("{can_make_ribbon} Pin ")
  expect places(tab) == shown and marked_corner(tab) == 2
  press_ring(tab, ring_at(4), "Unpin red and yellow")
  press_ring(tab, ring_at(3), "Pin red and yellow")
  expect take_hint(tab)
    == "{can_make_ribbon} The places have moved to suit your hinges. Pin red and blue at the marked corner."
  expect places(tab) != shown and marked_corner(tab) == 1
  expect take_hint(tab) == "{can_make_ribbon} Pin red and blue at the marked corner."
}

// Turns a piece of the square grid until it's drawn at the same angle as its place.
fn swing_onto_color(tab: BrowserTab, color: Paint) {
  wait(2s)
  angles = [".mat .piece", ".hinted"].map(kind => {
    shape = exact_corners(tab, "{kind}.{color.name}")
    (shape[1] - shape[0]).angle()
  })

  for _ in 0..rounded((angles[1] - angles[0]) / (tau / 4.0)).floor_mod(4) {
    tab.press_in("The {color.name} piece", "enter")
  }
}

test "doing as the hints say solves seven pieces, and keeps a hinge that half of the answers have" {
  set_time_limit(120s)
  tab = open_puzzle("7-227120")
  outlook = "Your hinges can make the {tab.texts(css(".caption"))[1]}. "
  press_ring(tab, ring_at(2), "Pin red and pink")
  for _ in 0..7 {
    expect take_hint(tab).starts_with("{outlook}The outline now shows")
  }

  for _ in 0..5 {
    (opening, rest) = take_hint(tab).cut_text("Pin ")
    expect opening == outlook
    pair = (rest else "").cut_text(" at ").0
    press_ring(tab, ring_at(marked_corner(tab)), "Pin {pair}")
  }

  expect take_hint(tab) == "{outlook}Swing each piece onto its color."

  // A piece takes along all that hangs from it, so each round settles those one hinge farther out.
  for _ in Paint.all {
    for color in Paint.all {
      if tab.is_enabled("Hint") { swing_onto_color(tab, color) }
    }
  }

  expect tab.has_text(role(:status), "Solved!")
}
