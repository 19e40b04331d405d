// The allowances for data that earlier versions saved, each beside the name of today's rule. None
// of them changes how this version's own readings and releases are judged.
//
// `Reading.recheck` has the only other one: it trusts the flags that a reading was saved with.
import ./line_text { has_quoted_space }
import ./reading { Reading }
import ./recipe { Recipe }

// Today's rule is `Reading.follows_rivals`. Before there was that field, rivals were noted on the
// reading's correction.
pub fn noted_rivals(reading: Reading) -> Bool { reading.correction?.had_rivals == true }

// Today's rule is `Reading.has_unchecked_space`. A reading that was saved before there was that
// field had the doubt if the recipe skipped one of its quoted spaces, and it keeps it.
pub fn doubted_a_space(recipe: Recipe, reading: Reading) -> Bool {
  recipe.spaces is :skipped and has_quoted_space(reading.text)
}

// Whose spacing is used, of two readings that agree. Today's rule is `sure_typist`, which is the
// first typist's unless only the second was sure. `first_typist` is only for a listing that an
// earlier version released, whose text mustn't change.
pub type Tiebreak = first_typist | sure_typist
