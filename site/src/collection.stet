// The solutions that the player has found, newest first. They're kept in the browser.
import storage
import ./rules/dissection { Dissection }
import ./rules/keepsake { Keepsake }
import ./rules/puzzles { Code }

live saved = storage.slot("solutions", List<Keepsake>())
pub live solutions = @saved.value.filter_map(keepsake => keepsake.restore())

pub fn keep(code: Code, solution: Dissection) {
  keepsake = Keepsake(code, solution)
  @saved.change(all => {
    all.retain(other => not other.is_same_answer(keepsake))
    all.insert(0, keepsake)
  })
}
