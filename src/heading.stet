// What a column's heading says about the numbers under it.
import unicode
import ./sheet { Problem }

// Returns the columns that have this heading. The first holds the times, so it's never among them.
pub fn columns_named(name: Str, headings: [Text]) -> List<Size> {
  var columns = List<Size>()
  for column in 1..headings.size {
    if headings[column].trim() == name { columns.push(column) }
  }

  columns
}

pub fn names_life(text: Str) -> Bool { has_word(text, ["cycles", "life", "n", "nf"]) }

// An amplitude is half of a swing, and a reversal is half of a cycle.
pub fn names_halves(text: Str) -> Bool { has_word(text, ["amplitude", "amplitudes", "reversals"]) }

// A word is a run of letters, in any case.
fn has_word(text: Str, wanted: [Str]) -> Bool {
  words = unicode.split_where(text, c => not unicode.is_letter(c))
  words.any(word => wanted.any(other => word.equals_no_case_ascii(other)))
}

// Refuses the heading of a column of temperatures or swings if it says Fahrenheit.
pub fn check_unit(line: Size, text: Str) {
  if says_fahrenheit(text) {
    fail Problem { line, reason: "\"{text}\" says Fahrenheit, but °C is needed" }
  }
}

const fahrenheit = ["°f", "degf", "deg f", "℉", "(f)", "[f]", "fahrenheit"]

// A spelling doesn't count if it runs on into a word, as in `90°front`.
fn says_fahrenheit(text: Str) -> Bool {
  lower = text.lower_ascii()
  unicode.char_indices(lower).any(((at, _)) => fahrenheit.any(spelling => {
    lower[at..].strip_prefix(spelling) is some(rest) and not starts_with_letter(rest)
  }))
}

fn starts_with_letter(text: Str) -> Bool {
  text.decode_char(0) is some((first, _)) and unicode.is_letter(first)
}
