// Makes up names for the tests, and says how they look to a reader.

// Labels are made of these pieces, so that they often look like one another or like a given name.
pub table Piece | typed: Str  | seen: Str {
  letter        | "a"         | "a"
  capital       | "A"         | "A"
  accented      | "\u{e9}"    | "\u{e9}"
  combined      | "e\u{301}"  | "\u{e9}"
  space         | " "         | " "
  no_break      | "\u{a0}"    | " "
  mark          | "\u{200e}"  | ""
  no_width      | "\u{200b}"  | ""
  bell          | "\u{7}"     | "\u{fffd}"
  escape        | "\u{1b}"    | "\u{fffd}"
  line_2        | "line 2"    | "line 2"
  line_3        | "line 3"    | "line 3"
  after_2       | " (line 2)" | " (line 2)"
  after_3       | " (line 3)" | " (line 3)"
}

pub type Label = List<Piece> where it.size <= 3

pub fn as_typed(label: Label) -> Text { label.map(piece => piece.typed).join("") }

pub fn as_seen(name: Str) -> Text {
  var seen: Text = name
  for piece in Piece.all { seen = seen.replace(piece.typed, piece.seen) }
  seen.words().list().join(" ")
}
