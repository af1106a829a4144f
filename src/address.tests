// What the tests of this module's parts share.

fn spelling(written: Str) -> Text? { parse(written).map(address => address.text()) }

table Piece | text: Str {
  slash     | "/"
  dot       | "."
  percent   | "%"
  two       | "2"
  e         | "e"
  f         | "F"
  question  | "?"
  hash      | "#"
  backslash | "\\"
  tab       | "\t"
}

fn join_pieces(pieces: [Piece]) -> Text { pieces.map(piece => piece.text).join("") }
