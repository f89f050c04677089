// These go through `Ride.is_same_journey`, so that they cover both a passenger and a place.
import ./drivers { Line }
import ./examples { between, one_seat }
import ./rides { Request, Ride }
import ./spans { Span }

table Words | first: Str | second: Str {
  jago      | "Mrs"      | "Jago"
  mr_jago   | "Mr"       | "Jago"
  st_ives   | "St"       | "Ives"
  flat_1    | "Flat"     | "1"
  flat_2    | "Flat"     | "2"
  olena     | "Олена"    | "К"
  oksana    | "Оксана"   | "К"
  kamala    | "कमला"     | "K"
  kamali    | "कमली"     | "K"
}

table Mark         | typed: Str {
  nothing          | ""
  space            | " "
  two_spaces       | "  "
  no_break_space   | "\u{a0}"
  zero_width_space | "\u{200b}"
  full_stop        | ". "
  hyphen           | "-"
  apostrophe       | "'"
  curly_apostrophe | "’"
}

// One way to type a name or a place.
data Typing { words: Words, between: Mark, after: Mark, is_in_capitals: Bool }

fn Typing.line(self) -> Line {
  typed = "{@words.first}{@between.typed}{@words.second}{@after.typed}"
  if @is_in_capitals { unicode.upper(typed) } else { typed }
}

fn journey(passenger: Line, from: Line, hours: Span) -> Request {
  Request { passenger, phone: "07", from, to: "Truro", hours, needs: one_seat }
}

// Returns whether they're taken for one passenger, which has to be just when they're one place.
fn are_same(ours: Line, theirs: Line) -> Bool {
  hours = between(1, 2)
  by_name = Ride { request: journey(ours, "Paul", hours) }
  by_place = Ride { request: journey("Kitto", ours, hours) }
  is_same = by_name.is_same_journey(journey(theirs, "Paul", hours))
  expect by_place.is_same_journey(journey("Kitto", theirs, hours)) == is_same
  is_same
}

test "a passenger or a place is the same just when its words are" (ours: Typing, theirs: Typing) {
  expect are_same(ours.line(), theirs.line()) == (ours.words == theirs.words)
}

test "a journey at another time is another journey, however it's typed" (
  ours: Typing,
  theirs: Typing,
) {
  earlier = Ride { request: journey("Kitto", ours.line(), between(1, 2)) }
  expect not earlier.is_same_journey(journey("Kitto", theirs.line(), between(2, 3)))
}

// Returns all the characters in those of Unicode's general categories.
fn characters_of(categories: [Str]) -> List<Char> {
  var characters = List<Char>()
  for category in categories {
    ranges = unicode.category_ranges(category) else panic("it's a category")
    for range in ranges.chunks(2) {
      for code in range[0]..=range[1] {
        characters.push(Char.of(u32(code)) else panic("it isn't a surrogate"))
      }
    }
  }

  characters
}

test "capitals make no difference to any letter that has them" {
  for letter in characters_of(["LC"]) {
    name = "Y{letter}lmaz"
    expect are_same(name, unicode.upper(name)) and are_same(name, unicode.lower(name))
  }
}

test "every way to type an i is one letter, with any accent or none" {
  ways = ["i", "ı", "I", "İ", "I\u{307}", "i\u{307}"]
  (ours, theirs) = (each(ways), each(ways))
  accent = each("", "\u{301}", "\u{302}", "\u{323}", "\u{328}")
  expect are_same("Y{ours}{accent}lmaz", "Y{theirs}{accent}lmaz")
}

test "every vowel sign, accent and numeral is part of the spelling" {
  for char in characters_of(["Mn", "Mc", "N"]) {
    // Those that can't be seen, such as the selector after an emoji, spell nothing.
    expect are_same("कमल", "कमल{char}") == unicode.is_default_ignorable(char)
  }

  expect not are_same("Siân", "Sian") and not are_same("Bożena", "Bozena")
  expect not are_same("Ní", "Ni") and not are_same("Ọ̀ṣun", "Ọṣun")
}

test "no space or punctuation is part of the spelling, even before an accent" {
  for char in characters_of(["P", "Zs", "Cf"]) {
    if not char.is_unsafe_to_print() { expect are_same("Siân", "Sia{char}\u{302}n{char}") }
  }
}

test "an accented letter is the same whether it's typed whole or in parts" {
  for letter in characters_of(["L"]) {
    name = "Si{letter}n"
    if unicode.nfd(name) != name { expect are_same(name, unicode.nfd(name)) }
  }

  expect are_same("Vie\u{302}\u{323}t", "Vie\u{323}\u{302}t")
}
