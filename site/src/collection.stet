// The solutions that the player has found, newest first. They're kept in the browser.
import json
import storage
import ./rules/dissection { Dissection }
import ./rules/keepsake { Keepsake }
import ./rules/puzzles { Code }
import ./rules/sameness { each_once }

live saved = storage.slot("solutions", List<Keepsake>(), from_text: read_shelf)

// An earlier release saved a solution once for each address.
pub live solutions = each_once(@saved.value.filter_map(keepsake => keepsake.restore()))

// One solution that's damaged mustn't cost the player the rest.
fn read_shelf(text: Str) -> List<Keepsake>? {
  some(json.decode_saved<List<Keepsake>>(text) catch _ { try salvage(text) })
}

fn salvage(text: Str) -> List<Keepsake>? {
  shelf = json.parse(text) catch _ { return none }
  items = shelf.root().items() catch _ { return none }
  var keepsakes = List<Keepsake>()
  for item in items {
    keepsakes.push(item.decode<Keepsake>() catch _ { continue })
  }

  keepsakes
}

pub fn keep(code: Code, solution: Dissection) {
  keepsake = Keepsake(code, solution)
  @saved.change(all => {
    all.retain(other => not other.is_same_answer(keepsake))
    all.insert(0, keepsake)
  })
}
