// Whether two coordinators have typed the same name or place. It goes by spelling and not by sound,
// so "MRS. JAGO" is "Mrs Jago", but "Siân" isn't "Sian".
import unicode

pub fn is_same_spelling(ours: Str, theirs: Str) -> Bool { spelling_of(ours) == spelling_of(theirs) }

// Keeps just the letters, in lower case, and the accents, vowel signs and numerals.
fn spelling_of(typed: Str) -> Text {
  var spelling = ""
  for char in unicode.name_key(typed).chars {
    if is_part_of_spelling(char) { spelling.push_char(char) }
  }

  with_one_i(spelling)
}

fn is_part_of_spelling(char: Char) -> Bool {
  match unicode.category(char) {
    // These are the vowel signs and accents, and a few that can't be seen.
    :nonspacing_mark | :spacing_mark => not unicode.is_default_ignorable(char)
    :decimal_number | :letter_number | :other_number => true
    else => unicode.is_letter(char)
  }
}

// I is the capital of i in English and of ı in Turkish, where i's is İ. So all four are one letter.
// The result is in NFD, where the lower case of İ is an i with a separate dot above.
fn with_one_i(lower_case: Str) -> Text {
  unicode.graphemes(unicode.nfd(lower_case).replace("ı", "i"))
    .map(letter => if letter.starts_with("i") { letter.replace("\u{307}", "") } else { letter })
    .join("")
}
