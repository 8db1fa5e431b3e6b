// The check that every change to an article has to pass. The search may propose anything, since
// only this module can make a Repair.
import ./damage { Layer }
import ./syntax { Syntax, could_start_tag, is_inert }

pub type Repair {
  pub readonly before: Text,
  pub readonly after: Text,
  pub readonly chain: List<Layer>,
}
  // Applying the reported damage to the repaired stretch reproduces the original exactly.
  claim damage.apply(@chain, @after) == @before
  // A repair neither makes a tag nor takes one away.
  claim is_inert(@after.bytes) and is_inert(@before.bytes)

// Returns none if the chain doesn't explain the change, or if the change could make markup.
pub fn check(syntax: Syntax, before: Str, after: Str, chain: [Layer]) -> Repair? {
  claim if result is some(repair) { repair.before == before and repair.after == after }

  if damage.apply(chain, after) != before { return none }
  if could_start_tag(before) or could_start_tag(after) { return none }
  if chain.any(layer => restores_markup(syntax, layer)) { return none }
  if syntax.adds_markup(before, after) { return none }
  Repair { before, after, chain }
}

fn restores_markup(syntax: Syntax, layer: Layer) -> Bool {
  match layer {
    :entities(spellings) | :backslashes(spellings) =>
      spellings.any((character, _) => not syntax.may_restore(character))
    :misread(_) | :windows_as_latin_1 => false  // These never change ASCII.
  }
}
