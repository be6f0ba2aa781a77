// A slow, plain search for all of a puzzle's answers, which the solver and the hints are tested
// against. It hangs one piece after another, by every hinge and at every turn.
import random
import ./chain { Chain, Hinge }
import ./dissection { Dissection }
import ./grid { Placement, Point }
import ./polygon { first_corner }
import ./puzzles { Code }
import ./room { Room }

type Attempt { chain: Chain, placements: Map<Int, Placement>, room: Room }

pub fn every_answer(puzzle: Dissection) -> List<Dissection> {
  (grid, outline) = (puzzle.chain.grid, puzzle.second.outline)
  empty = Attempt {
    chain: Chain(grid, puzzle.chain.pieces),
    placements: Map(),
    room: Room(outline),
  }

  var answers = List<Dissection>()
  for piece, corners in puzzle.chain.pieces {
    for corner in corners {
      for turn in 0..grid.steps {
        start = empty.laying(piece, grid.taking(corner, first_corner(outline), turn)) else continue
        for answer in start.endings(puzzle, puzzle.chain.possible_hinges()) {
          is_new = not answers.any(it => it.closing == answer.closing and has_all(it, answer.chain))
          if is_new { answers.push(answer) }
        }
      }
    }
  }

  answers
}

fn Attempt.laying(self, piece: Int, placement: Placement) -> Attempt? {
  var next = self
  if not next.room.admit(@chain.grid.place_all(@chain.pieces[piece], placement)) { return none }
  next.placements[piece] = placement
  next
}

fn Attempt.endings(self, puzzle: Dissection, untried: [Hinge]) -> List<Dissection> {
  if @chain.is_whole() {
    turns = @placements.keys().sorted().filter_map(piece => @placements.get(piece)?.turn)
    return [puzzle.answer_from_turns(@chain, turns) else return []]
  }

  hinge = untried.first_where(it => @placements.has(it.first) != @placements.has(it.second))
    else return []
  rest = untried.filter(it => it != hinge)
  var found = @endings(puzzle, rest)
  for (parent, child) in [(hinge.first, hinge.second), (hinge.second, hinge.first)] {
    pin = @chain.grid.place(hinge.at, @placements.get(parent) else continue)
    for turn in 0..@chain.grid.steps {
      var next = @laying(child, @chain.grid.taking(hinge.at, pin, turn)) else continue
      next.chain.pin(hinge) catch _ { panic("a loose piece couldn't be pinned") }
      found.extend(next.endings(puzzle, rest))
    }
  }

  found
}

pub fn has_all(answer: Dissection, chain: Chain) -> Bool {
  chain.hinges.all(hinge => answer.chain.hinges.has(hinge))
}

// What a player might have pinned: nothing, any one hinge, and more and more of some answers'
// hinges and of others. The last of each run is a whole chain.
pub fn sample_chains(puzzle: Dissection, answers: [Dissection]) -> List<Chain> {
  var rng = random.new(1)
  bare = puzzle.chain.without_hinges()
  possible = bare.possible_hinges()
  var runs = possible.map(hinge => [hinge].list())
  for answer in rng.sample(answers, 3) {
    runs.push(rng.sample(answer.chain.hinges, answer.chain.hinges.size))
    runs.push(rng.sample(answer.chain.hinges, 2) + rng.sample(possible, possible.size))
  }

  var chains: List<Chain> = [bare]
  for hinges in runs {
    var chain = bare
    for hinge in hinges {
      chain.pin(hinge) catch _ { continue }
      chains.push(chain)
    }
  }

  chains
}

test "7-227120 has 18 chains that work, and 9 of them pin red and pink at corner 2" {
  answers = every_answer(Code.fresh(7, 227120).build())
  chains = Set.of(answers.map(answer => answer.chain.hinges.sorted_by(it => (it.first, it.second))))
  hinge = Hinge { first: 0, second: 6, at: Point { x: 400, y: 100 } }
  expect chains.size == 18 and chains.count(hinges => hinges.has(hinge)) == 9
}

// Dudeney's square looks the same after each quarter turn.
test "Classic has four chains, each of which lies in the square four ways" {
  expect every_answer(Code.classic.build()).size == 16
}
