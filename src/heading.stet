// What a column's heading says about the numbers under it.
import unicode

pub fn names_life(text: Str) -> Bool { has_word(text, ["cycles", "life", "n", "nf"]) }

// An amplitude is half of a swing, and a reversal is half of a cycle.
pub fn names_halves(text: Str) -> Bool { has_word(text, ["amplitude", "amplitudes", "reversals"]) }

// A word is a run of letters, in any case.
fn has_word(text: Str, wanted: [Str]) -> Bool {
  words = unicode.split_where(text, c => not unicode.is_letter(c))
  words.any(word => wanted.any(other => word.equals_no_case_ascii(other)))
}
