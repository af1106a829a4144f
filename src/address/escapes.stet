// Which characters each part of an address spells plainly, and which it escapes.
part of address

const unreserved = ascii_set_where(c => c.is_letter() or c.is_digit() or "-._~".has(c))

// Each of these is left as it is when it's written plainly. That says nothing of its escape.
const allowed_in_own_path = ascii_set_where(c => unreserved.has(c) or "!$&'()*+,;=:@/?[]".has(c))
const allowed_elsewhere = ascii_set_where(c => allowed_in_own_path.has(c) or "|\{}^\\`".has(c))
const allowed_in_fragment = ascii_set_where(c => allowed_elsewhere.has(c) or c == '#')

// Our own server takes each of these for its escape. It may not do that for a semicolon.
const never_escaped_in_own_path = ascii_set_where(c => unreserved.has(c) or "!$&'()*+,=:@[]".has(c))

type Part = own_path | other_path | query | fragment

fn path_on(site: Text?) -> Part {
  if site is none { :own_path } else { :other_path }
}

// The characters that may stand for themselves. Any other is escaped.
fn Part.allowed(self) -> AsciiSet {
  match self {
    :own_path => allowed_in_own_path
    :other_path | :query => allowed_elsewhere
    :fragment => allowed_in_fragment
  }
}

// The characters whose escapes are undone. In a query, a fragment or another site's path, an escape
// of punctuation may mean something else than the character does.
fn Part.never_escaped(self) -> AsciiSet {
  if self is :own_path { never_escaped_in_own_path } else { unreserved }
}

// Escapes what this part of a URL can't hold, and undoes the escapes that are never needed.
fn respell(written: [u8], part: Part) -> Text {
  claim is_spelled(result.bytes, part)
  claim if is_spelled(written, part) { result.bytes == written }

  // An escaped / or ? stays escaped, so it can't start another segment or a query.
  claim written.has('/') or not result.has('/')
  claim written.has('?') or not result.has('?')

  var text = "", at = 0
  while at < written.size {
    invariant is_spelled(text.bytes, part)
    invariant if is_spelled(written, part) { text.bytes == written[..at] }
    invariant written.has('/') or not text.has('/')
    invariant written.has('?') or not text.has('?')

    if escape_at(written, at) is some(byte) {
      add_byte(edit text, byte, part.never_escaped())
      at += 3
    } else {
      add_byte(edit text, written[at], part.allowed())
      at += 1
    }
  }

  text
}

fn escape_at(written: [u8], at: Size) -> u8? {
  ['%', high, low] = try written.slice(at, at + 3) else return none
  u8((try high.to_digit(16)) * 16 + (try low.to_digit(16)))
}

fn add_byte(edit text: Text, byte: u8, plain: AsciiSet) {
  claim if plain.has(byte) { text.bytes == (old text).bytes + [byte] }
  claim if not plain.has(byte) and not unreserved.has(byte) {
    text.bytes == (old text).bytes + ['%', hex_digit(byte / 16), hex_digit(byte % 16)]
  }

  if plain.has(byte) { text.push_char(Char(byte)) } else { text.add([byte].percent_encode()) }
}
