// The figures that puzzles are cut from. Those in one family have the same area, so any of them
// might swing into any other. Addresses depend on all of this, even its order, so it can't change.
import ./dissection { Figure }
import ./grid { Grid, Point }
import ./polygon { sketch }

// Small figures suit puzzles with few pieces, and large ones those with many.
pub data Family { grid: Grid, piece_counts: List<Int>, figures: List<Figure> }

pub const families = [
  family(
    :square,
    [3, 4, 5],
    [
      ("bell", "20 31 32 43 03 12 11"),
      ("bow tie", "00 11 31 40 43 32 12 03"),
      ("brick", "00 30 32 02"),
      ("cub", "00 11 21 30 32 23 13 02"),
      ("dinghy", "20 42 52 43 13 02 22"),
      ("hut", "20 42 32 33 13 12 02"),
      ("kitten", "00 11 20 22 33 34 14 12 01"),
      ("robin", "01 10 21 41 42 33 23 12 11"),
      ("swan", "01 10 20 22 32 41 43 13 11"),
      ("table", "00 40 42 32 31 11 12 02"),
      ("tiara", "00 11 20 31 40 42 02"),
      ("valentine", "10 21 30 41 23 01"),
      ("volcano", "20 30 52 02"),
      ("whale calf", "10 20 31 40 41 32 02 01"),
    ],
  ),
  family(
    :square,
    [5, 6, 7],
    [
      ("arch", "10 40 51 53 43 42 31 21 12 13 03 01"),
      ("bridge", "10 50 61 62 42 41 21 22 02 01"),
      ("camel", "01 10 20 22 31 53 54 44 43 23 24 14 11"),
      ("car", "20 40 51 61 62 02 01 11"),
      ("fir tree", "20 42 32 43 33 34 14 13 03 12 02"),
      ("flag", "00 40 31 42 12 14 04"),
      ("fox", "00 11 31 40 42 24 02"),
      ("hen", "01 10 21 31 40 50 51 33 34 24 23 12 11"),
      ("lightning", "30 32 62 35 33 03"),
      ("owl", "00 11 21 30 33 24 14 03"),
      ("pyramid", "30 63 03"),
      ("square", "00 30 33 03"),
      ("steamer", "20 30 31 41 42 62 53 13 02 12 11 21"),
      ("tulip", "00 11 20 31 40 42 33 13 02"),
      ("turtle", "20 40 51 61 62 52 53 42 22 13 11"),
      ("whale", "11 31 42 41 50 52 43 03 02"),
    ],
  ),
  family(
    :square,
    [3, 4, 5, 6, 7],
    [
      ("anvil", "00 60 51 41 42 53 13 22 21 11"),
      ("arrow", "01 31 30 52 34 33 03"),
      ("boot", "00 20 23 43 44 04"),
      ("cat", "00 11 20 22 33 34 43 44 35 15 13 02"),
      ("cottage", "10 40 51 41 43 13 11 01"),
      ("crown", "00 11 20 31 40 43 03"),
      ("dog", "01 11 20 22 42 51 54 44 33 24 14 12 02"),
      ("duck", "01 10 20 22 42 51 53 44 24 13 11"),
      ("fish", "00 11 21 30 40 51 52 43 33 22 12 03"),
      ("goblet", "00 30 32 23 34 04 13 02"),
      ("heart", "10 21 30 41 42 24 02 01"),
      ("hourglass", "00 30 31 22 33 34 04 03 12 01"),
      ("kennel", "20 42 44 34 33 13 14 04 02"),
      ("key", "10 20 31 61 63 52 22 23 13 02 01"),
      ("lamp", "20 30 52 32 34 45 15 24 22 02"),
      ("mushroom", "20 40 62 42 43 23 22 02"),
      ("rabbit", "20 22 32 43 44 35 15 24 13 03 02"),
      ("rocket", "20 31 34 45 05 14 11"),
      ("staircase", "30 40 44 04 03 13 12 22 21 31"),
      ("top hat", "10 30 33 43 44 04 03 13"),
      ("umbrella", "20 30 52 32 35 15 14 24 22 02"),
      ("yacht", "10 43 63 54 04 03 13"),
    ],
  ),
  family(
    :triangular,
    [3, 4],
    [
      ("bat", "01 10 20 21 30 40 41 32 31 13 11 02"),
      ("boomerang", "04 40 44 34 32 14"),
      ("carrot", "03 12 11 20 21 30 31 22 23 05"),
      ("crab", "01 10 11 31 40 41 23 22 13 12 03"),
      ("magnet", "02 20 40 31 21 12 13 23 24 04"),
      ("peanut", "03 12 11 20 30 31 22 23 14 04"),
      ("rosebud", "02 20 21 30 32 23 03"),
      ("star", "03 12 11 21 30 31 41 32 33 23 14 13"),
      ("trapezoid", "02 20 40 42"),
      ("trophy", "01 10 11 31 40 41 32 22 23 03 12 02"),
    ],
  ),
  family(
    :triangular,
    [3, 4, 5, 6, 7],
    [
      ("bowl", "00 10 11 31 40 50 23 03"),
      ("crescent", "02 20 40 22 24 04"),
      ("crystal", "02 20 30 32 14 04"),
      ("frog", "02 20 21 31 40 42 33 03"),
      ("ice cream", "02 20 40 42 32 14 12"),
      ("jet", "05 23 13 40 43 33 35 25 24 15"),
      ("pagoda", "04 22 12 30 40 42 32 34"),
      ("pawn", "03 13 22 21 30 40 41 32 33 43 34 04"),
      ("propeller", "05 23 13 11 20 22 31 51 52 32 33 15"),
      ("ribbon", "02 11 10 50 51 42"),
      ("schooner", "02 12 30 31 40 42 52 43 03"),
      ("spool", "04 22 20 50 32 34"),
      ("tooth", "03 12 11 20 40 41 32 33 24 22 04"),
      ("triangle", "04 40 44"),
      ("vase", "03 21 20 40 31 33 24 04"),
    ],
  ),
]

fn family(grid: Grid, piece_counts: [Int], sketches: [(Str, Str)]) -> Family {
  Family {
    grid,
    piece_counts: piece_counts.list(),
    figures: sketches.map(((name, corners)) => Figure { name, outline: sketch(corners) }),
  }
}

// A duck may face either way, which gives other cuts. This is done before there are any pieces.
pub fn facing_back(grid: Grid, figure: Figure) -> Figure {
  outline = figure.outline.reversed().map(corner => {
    Point { x: if grid == :square { -corner.x } else { -corner.x - corner.y }, y: corner.y }
  })

  Figure { name: figure.name, outline }
}
