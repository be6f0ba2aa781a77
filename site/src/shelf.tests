import json
import test_tabs { BrowserTab, css, open_tab, wait }
import ./playing {
  blue_at_home, corners, pinned_heart, press_ring, puzzle_at, ring_at, sentence, solve,
  swing_into_fish,
}
import ./rules/keepsake { Keepsake }
import ./rules/puzzles { Code }

with test_tabs

test "a solution stays on the shelf after a reload, and loops there" {
  tab = pinned_heart()
  swing_into_fish(tab)
  tab.reload()
  expect tab.texts(css(".shelf small")) == ["3 pieces"] and tab.is_visible("1 solution")

  // The fish is centered on the heart's middle, which is (-200, 200).
  expect corners(tab, ".shelf .blue") == [(-450, 50), (-350, 150), (-450, 250)]
  wait(5.6s)
  expect corners(tab, ".shelf .blue") == blue_at_home
}

test "the same answer is kept once, though two tabs find it" {
  (first, second) = (pinned_heart(), pinned_heart())
  swing_into_fish(first)
  swing_into_fish(second)
  expect first.is_visible("1 solution") and second.is_visible("1 solution")
}

test "hinges that close in two ways leave both solutions on the shelf" {
  set_time_limit(120s)
  puzzle = Code.fresh(3, 10).build()
  tab = open_tab("/?puzzle=3-10")
  for turns in [[0, 3, 4], [0, 5, 0]] {
    solve(
      tab,
      puzzle.answer_from_turns(puzzle.chain, turns) else panic("those turns don't close it"),
    )
    tab.click("Try it again")
  }

  expect tab.is_visible("2 solutions")
}

fn pin_and_turn(tab: BrowserTab, rings: [(Str, Int)], turns: [(Str, Int)]) {
  for (pair, corner) in rings { press_ring(tab, ring_at(corner), "Pin {pair}") }
  for (color, steps) in turns {
    for _ in 0..steps { tab.press_in("The {color} piece", "enter") }
  }

  expect sentence(tab).starts_with("Solved!")
}

fn solve_at(tab: BrowserTab, code: Str, rings: [(Str, Int)], turns: [(Str, Int)]) {
  tab.visit("/?puzzle={code}")
  pin_and_turn(tab, rings, turns)
}

test "one pin through three pieces is another solution, if other pairs were pinned" {
  set_time_limit(120s)
  tab = open_tab("/?puzzle=3-51")
  pin_and_turn(tab, [("red and yellow", 4), ("red and blue", 4)], [("yellow", 2), ("blue", 4)])
  tab.click("Try it again")
  pin_and_turn(tab, [("red and yellow", 4), ("yellow and blue", 4)], [("yellow", 2), ("blue", 2)])
  expect tab.is_visible("2 solutions")
}

test "two addresses that look the same give one solution, and other colors give another" {
  set_time_limit(120s)
  tab = open_tab("/")
  for code in ["3-2", "3-164"] {
    rings = [("yellow and blue", 1), ("red and blue", 3)]
    solve_at(tab, code, rings, [("blue", 1), ("yellow", 1)])
    expect tab.is_visible("1 solution")
  }

  tab.visit("/?puzzle=classic")
  expect tab.is_visible("1 solution")
  tab.click(css(".shelf li button"))
  expect tab.address() == "/?puzzle=3-164"
  rings = [("red and blue", 1), ("yellow and blue", 3)]
  solve_at(tab, "3-48", rings, [("blue", 3), ("yellow", 3)])
  expect tab.is_visible("2 solutions")
}

test "the newer of two that are the same takes the older's place, at the front" {
  set_time_limit(120s)
  tab = open_tab("/")
  rings = [("yellow and blue", 1), ("red and yellow", 2)]
  solve_at(tab, "3-16", rings, [("yellow", 3), ("blue", 5)])
  tab.visit("/?puzzle=3-34")
  solve(tab, puzzle_at("3-34"))
  solve_at(tab, "3-25", rings, [("yellow", 3), ("blue", 5)])
  expect tab.is_visible("2 solutions")
  expect tab.name_of(css(".shelf li:first-child button")) == "Play triangle to crescent again"
  expect not (tab.stored(:local, "solutions") else panic("nothing was saved")).contains("3-16")
  tab.click("Play triangle to crescent again")
  expect tab.address() == "/?puzzle=3-25"
}

test "a shelf that was saved with a solution twice shows only the newer" {
  tab = open_tab("/")
  solution = puzzle_at("3-16")
  saved = [
    Keepsake(:fresh(3, 25), solution),
    Keepsake(:fresh(3, 2), puzzle_at("3-2")),
    Keepsake(:fresh(3, 16), solution),
  ]
  tab.store(:local, "solutions", json.encode(saved.list()))
  expect tab.is_visible("2 solutions")
  tab.click("Play triangle to crescent again")
  expect tab.address() == "/?puzzle=3-25"
}

test "someone who comes back gets a fresh puzzle, and can play an old one again" {
  swing_into_fish(pinned_heart())
  tab = open_tab("/")
  expect tab.address() != "/?puzzle=3-34"
  tab.click("Play heart to fish again")
  expect tab.address() == "/?puzzle=3-34" and tab.texts(css(".caption")) == ["heart", "fish"]
}

test "someone who last solved Classic comes back to a fresh puzzle of four pieces" {
  set_time_limit(120s)
  solve(open_tab("/?puzzle=classic"), puzzle_at("classic"))
  tab = open_tab("/")
  expect tab.address().starts_with("/?puzzle=4-") and tab.is_visible("0 of 3 hinges")
}

test "an answer that was revealed doesn't go on the shelf" {
  tab = pinned_heart()
  tab.click("Answer")
  expect tab.is_visible("Each puzzle that you solve will keep swinging here.")
}

// The first 14 addresses of four pieces all look different.
fn saved_shelf(count: Int) -> Text {
  json.encode(List.filled_by(count, seed => Keepsake(:fresh(4, seed), Code.fresh(4, seed).build())))
}

test "a long shelf has pages" {
  set_time_limit(120s)
  tab = open_tab("/")
  tab.store(:local, "solutions", saved_shelf(14))
  expect tab.count(css(".shelf li")) == 12 and tab.is_disabled("Newer")
  tab.click("Older")
  expect tab.count(css(".shelf li")) == 2 and tab.is_disabled("Older")
  tab.store(:local, "solutions", saved_shelf(1))
  expect tab.count(css(".shelf li")) == 1
}

test "a damaged solution is left off the shelf" {
  tab = open_tab("/")
  good = json.encode(Keepsake(:classic, Code.classic.build()))
  damaged = good.replace("420", each("421", "9000000000000000"))
  tab.store(:local, "solutions", "[{damaged},{good}]")
  expect tab.is_visible("1 solution")
}

test "a damaged solution doesn't hide a sound one that's otherwise the same" {
  tab = open_tab("/")
  good = json.encode(Keepsake(:classic, Code.classic.build()))
  tab.store(:local, "solutions", "[{good.replace("classic", "8-1")},{good}]")
  expect tab.is_visible("1 solution")
}

test "a solution that can't be read at all doesn't take the others with it" {
  tab = pinned_heart()
  good = json.encode(Keepsake(:classic, Code.classic.build()))
  unreadable = good.replace(`"first":0`, `"first":9`)
  tab.store(:local, "solutions", "[{unreadable},{good}]")
  expect tab.is_visible("1 solution")
  swing_into_fish(tab)
  tab.reload()
  expect [1, 2].map(i => tab.name_of(css(".shelf li:nth-child({i}) button")))
    == ["Play heart to fish again", "Play triangle to square again"]
  expect tab.is_visible("2 solutions")
}

test "whatever becomes of any field of one solution, its neighbors stay on the shelf" {
  set_time_limit(120s)
  tab = open_tab("/")
  heart = json.encode(Keepsake(:fresh(3, 34), Code.fresh(3, 34).build()))
  tiara = json.encode(Keepsake(:fresh(3, 2), Code.fresh(3, 2).build()))
  classic = json.encode(Keepsake(:classic, Code.classic.build()))
  fields = Set.of(classic.split_text(`":`).list().filter_map(before => before.cut_last('"').1))
  for field in fields {
    for junk in ["null", "-1", "1e99", `"hexagonal"`, "[]", "[[]]", "\{}"] {
      damaged = classic.replace("\"{field}\":", "\"{field}\":{junk},\"was\":")
      tab.store(:local, "solutions", "[{heart},{damaged},{junk},{tiara}]")
      expect tab.count("Play heart to fish again") == 1
      expect tab.count("Play tiara to table again") == 1
    }
  }
}
