import random
import test_tabs { BrowserTab, css, open_tab, role, wait }
import ./playing {
  blue, blue_at_home, blue_in_fish, can_be_hinged, corners, drag, pinned_heart, pinned_triangle,
  solve, swing_into_fish, work_on_mat,
}
import ./rules/samples { every_kind }

with test_tabs

const solved = "Solved! The heart swings into the fish."

test "swinging the chain into the outline solves the puzzle, and the solution loops" {
  tab = pinned_heart()
  swing_into_fish(tab)
  expect tab.is_visible(solved) and tab.count(css(".mat [role=button]")) == 0
  wait(1.3s)
  expect corners(tab, blue) == blue_in_fish
  wait(4.3s)
  expect corners(tab, blue) == blue_at_home
  wait(4.5s)
  expect corners(tab, blue) == blue_in_fish
  tab.click("Try it again")
  wait(2s)
  expect tab.is_visible("0 of 2 hinges") and corners(tab, blue) == blue_at_home
}

test "a chain that's closed away from the outline flies into it" {
  tab = pinned_heart()
  for color in ["blue", "blue", "yellow", "yellow"] { tab.press_in("The {color} piece", "enter") }
  wait(1.4s)
  expect tab.is_visible(solved) and corners(tab, blue) == blue_in_fish
}

test "the same turns on the wrong hinges don't solve it" {
  tab = open_tab("/")
  tab.click("Pin red and yellow at corner 1")
  tab.click("Pin red and blue at corner 6")
  swing_into_fish(tab)
  expect tab.has_text(role(:status), "2 of 3 in the fish.")
}

test "a full outline doesn't count while a piece is loose" {
  tab = open_tab("/")
  tab.click("Pin red and yellow at corner 1")
  swing_into_fish(tab)
  for key in ["enter", "up", "right", "right", "right", "right"] { tab.press(key) }
  expect tab.is_visible(can_be_hinged)
}

test "Undo takes back turns and hinges, one at a time" {
  tab = pinned_heart()
  tab.click("Turn red right")
  tab.resize(390, 800)
  tab.click("Undo")
  wait(2s)
  expect corners(tab, blue) == blue_at_home and tab.is_visible("2 of 2 hinges")
  expect corners(tab, ".second-figure")[0] == (-500, 600)
  tab.click("Undo")
  tab.click("Undo")
  expect tab.is_visible("0 of 2 hinges") and tab.is_disabled("Undo")
}

test "Start over is one step of Undo, with the earlier steps behind it" {
  tab = pinned_heart()
  for _ in 0..2 { tab.click("Start over") }
  expect tab.is_visible("0 of 2 hinges") and tab.is_enabled("Undo")
  tab.click("Undo")
  expect tab.is_visible("2 of 2 hinges")
  tab.click("Undo")
  expect tab.is_visible("1 of 2 hinges")
  tab.reload()
  expect tab.is_visible("1 of 2 hinges")
}

// These can't solve the first puzzle, since none of them pins the blue piece.
type Move =
  | ring
  | turn
  | go_back
  | hint
  | start_over
  | answer_and_start_over
  | answer_and_retry
  | undo

fn make(tab: BrowserTab, move: Move) {
  ring = css("#socket--250-50")
  match move {
    :ring => if tab.is_visible(ring) { tab.click(ring) }
    :turn => tab.click(role(:button, "Turn red left"))
    :go_back => tab.press("b")
    :hint => tab.click("Hint")
    :start_over => tab.click(role(:button, "Start over"))
    :answer_and_start_over | :answer_and_retry => {
      tab.click("Answer")
      for key in ["ctrl+z", "r", "b"] { tab.press(key) }
      tab.click(
        role(:button, if move == :answer_and_retry { "Try it again" } else { "Start over" })
      )
    }
    :undo => tab.press("ctrl+z")
  }
}

test "whatever changes the mat is one step of Undo, and nothing else is" {
  set_time_limit(240s)
  var rng = random.new(each(0..6))
  tab = open_tab("/")
  tab.set_frame_rate(10)
  untouched = work_on_mat(tab)

  // This leaves the red piece in the fish, ready to leave a trace, and nothing to undo.
  swing_into_fish(tab)
  tab.reload()
  var work = work_on_mat(tab), earlier = List<List<List<(Int, Int)>>>(), places_shown = 0
  opening: List<Move> = [:start_over, :undo, :go_back, :start_over, :undo]
  drawn = List.filled_by(30, _ => Move.all[rng.below(Move.all.size)])
  for move in opening + drawn + List.filled(drawn.size, Move.undo) {
    make(tab, move)
    before = replace(edit work, work_on_mat(tab))
    if move == :undo {
      expect work == (earlier.pop() else before)
    } else if work != before {
      earlier.push(before)
    }

    if move == :hint { places_shown = min(places_shown + 1, 3) }
    if move is :start_over | :answer_and_start_over | :answer_and_retry {
      expect work == untouched
      places_shown = 0
    }

    expect tab.is_disabled("Undo") == earlier.is_empty()
    expect tab.count(css(".hinted")) == places_shown
  }
}

test "after a solve, Start over begins afresh" {
  tab = pinned_heart()
  swing_into_fish(tab)
  tab.click(each("Start over", "Try it again"))
  expect tab.is_visible("0 of 2 hinges") and tab.is_disabled("Undo")
}

test "after Answer, Start over is one step of Undo, which brings back the player's own board" {
  tab = open_tab("/")
  tab.click("Pin red and yellow at corner 1")
  tab.click("Pin red and blue at corner 6")
  tab.press_in("The blue piece", "enter")
  work = work_on_mat(tab)
  tab.click("Answer")
  tab.click(each("Start over", "Try it again"))
  expect tab.is_visible("0 of 2 hinges") and tab.is_enabled("Undo")
  tab.click("Undo")
  expect work_on_mat(tab) == work and corners(tab, blue) != blue_at_home
  tab.click("Undo")
  wait(2s)
  expect corners(tab, blue) == blue_at_home and tab.is_visible("2 of 2 hinges")
  tab.click("Undo")
  expect tab.is_visible("1 of 2 hinges")
  tab.reload()
  expect tab.is_visible("1 of 2 hinges") and tab.count(css(".shelf li")) == 0
}

test "Answer leaves nothing to undo on an untouched board, even if the window changes shape" {
  tab = open_tab("/")
  tab.click("Answer")
  if each(false, true) { tab.resize(390, 800) }
  tab.click("Try it again")
  expect tab.is_visible("0 of 2 hinges") and tab.is_disabled("Undo")
}

test "a paused solution stays in the outline until it's played" {
  tab = pinned_heart()
  tab.click("Pause the loops")
  swing_into_fish(tab)
  wait(5.6s)
  expect corners(tab, blue) == blue_in_fish
  tab.click("Play the loops")
  wait(5.6s)
  expect corners(tab, blue) == blue_at_home
}

test "different hinges that work are both accepted, and both kept" {
  for i, base_x in [115, 341] {
    tab = pinned_triangle(base_x)
    for color in ["yellow", "blue", "green"] {
      for _ in 0..2 { tab.press_in("The {color} piece", "enter") }
    }

    expect tab.is_visible("Solved! The triangle swings into the square.")
    expect tab.count(css(".shelf li")) == i + 1
  }
}

test "the answer uses the player's own hinges if they work" {
  tab = pinned_triangle(115)
  tab.click("Answer")
  expect corners(tab, ".mat .hinge:last-of-type .leaf")[1] == (115, 392)
}

test "a puzzle can be solved with the mouse alone" {
  set_time_limit(120s)
  tab = pinned_heart()
  tab.click("Turn red left")
  wait(1.4s)
  drag(tab, (-250.0, 150.0), (560.0, 240.0))
  expect tab.has_text(role(:status), "1 of 3 in the fish.")
  drag(tab, (550.0, 450.0), (340.0, 260.0))
  expect tab.has_text(role(:status), "2 of 3 in the fish.")
  expect tab.count(css(".adrift")) == 1 and tab.count(css(".adrift.blue")) == 1
  drag(tab, (160.0, 400.0), (250.0, 190.0))
  expect tab.is_visible(solved) and corners(tab, blue) == blue_in_fish
}

test "every kind of puzzle can be solved, and is still on the shelf after a reload" {
  set_time_limit(240s)
  sample = every_kind[each(0..every_kind.size)]
  answer = sample.build()
  tab = open_tab("/?puzzle={sample.text()}")
  solve(tab, answer)
  expect tab.is_visible("Solved! The {answer.first.name} swings into the {answer.second.name}.")
  tab.reload()
  expect tab.is_visible("Play {answer.title()} again")
  expect tab.texts(css(".shelf small")) == ["{answer.chain.pieces.size} pieces"]
  expect tab.count(css(".shelf .piece")) == answer.chain.pieces.size
  expect tab.count(css(".shelf .hinge")) == answer.chain.pieces.size - 1
}
