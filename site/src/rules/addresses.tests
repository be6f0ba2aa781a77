// An address must always open the same puzzle. The digests here record what the addresses opened
// when they were first shared, so if a test fails, undo the edit and leave its digest as it is.
import codec
import sha256 { sha256 }
import ./dissection { Figure }
import ./figures { families }
import ./polygon { Polygon }
import ./puzzles { Code }

fn digest(lines: [Text]) -> Text { codec.hex(sha256(lines.join("\n"))[..8]) }

fn shape_text(shape: Polygon) -> Text { shape.map(corner => "{corner.x},{corner.y}").join(" ") }

fn figure_text(figure: Figure) -> Text { "{figure.name}: {shape_text(figure.outline)}" }

// The grid, the two figures, and the pieces in the order of their colors.
fn opened_by(address: Str) -> List<Text> {
  puzzle = (Code.parse(address) else panic("{address} opens nothing")).build()
  var lines: List<Text> = [puzzle.chain.grid.name]
  lines.extend([puzzle.first, puzzle.second].map(figure_text))
  lines + puzzle.chain.pieces.map(shape_text)
}

test "the families have the same sizes and the same figures, in the same order" {
  digests = families.map(family => {
    sizes = family.piece_counts.map(count => "{count}").join(" ")
    digest(["{family.grid.name}: {sizes}"] + family.figures.map(figure_text))
  })

  expect digests == [
    "d6ed5ab5a811e4fa", "15665a17aa99f105", "ca72218df9aa4a7b", "a3706af5ee15c7c1",
    "0722ff1d73d73440",
  ]
}

test "addresses of each size, from the first to the last, open the puzzles that they always have" {
  set_time_limit(240s)
  (piece_count, recorded) = each(
    (3, "5fc2ad2046e71d66"),
    (4, "a159e30f7b5d15ed"),
    (5, "3705d7897cc74946"),
    (6, "03f1c03e2f9b3a1d"),
    (7, "619170a91e5c3846"),
  )
  var lines = List<Text>()
  for seed in 0..=999_999 by 2079 { lines.extend(opened_by("{piece_count}-{seed}")) }
  expect digest(lines) == recorded
}

test "Classic opens the puzzle that it always has" {
  expect digest(opened_by("classic")) == "8cf2f2d55f1500f9"
}
