import ./examples { between, one_seat }

table Words | first: Str | second: Str {
  jago      | "Mrs"      | "Jago"
  mr_jago   | "Mr"       | "Jago"
  st_ives   | "St"       | "Ives"
  flat_1    | "Flat"     | "1"
  flat_2    | "Flat"     | "2"
  olena     | "Олена"    | "К"
  oksana    | "Оксана"   | "К"
}

table Mark         | typed: Str {
  nothing          | ""
  space            | " "
  two_spaces       | "  "
  no_break_space   | "\u{a0}"
  zero_width_space | "\u{200b}"
  full_stop        | ". "
  hyphen           | "-"
  apostrophe       | "'"
  curly_apostrophe | "’"
}

// One way to type a name or a place.
data Typing { words: Words, between: Mark, after: Mark, is_in_capitals: Bool }

fn Typing.line(self) -> Line {
  typed = "{@words.first}{@between.typed}{@words.second}{@after.typed}"
  if @is_in_capitals { unicode.upper(typed) } else { typed }
}

fn journey(passenger: Line, from: Line, hours: Span) -> Request {
  Request { passenger, phone: "07", from, to: "Truro", hours, needs: one_seat }
}

test "a passenger or a place is the same just when its words are" (ours: Typing, theirs: Typing) {
  is_same = ours.words == theirs.words
  hours = between(1, 2)
  by_name = Ride { request: journey(ours.line(), "Paul", hours) }
  expect by_name.is_same_journey(journey(theirs.line(), "Paul", hours)) == is_same
  by_place = Ride { request: journey("Kitto", ours.line(), hours) }
  expect by_place.is_same_journey(journey("Kitto", theirs.line(), hours)) == is_same
  expect not by_place.is_same_journey(journey("Kitto", theirs.line(), between(2, 3)))
}
