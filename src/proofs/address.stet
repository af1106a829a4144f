// The terms and lemmas behind the claims of address.stet and its parts.
part of address

spec fn Address.after_slash(self) -> [u8] {
  @path.join("/") + marked('?', @query) + marked('#', @fragment)
}

spec fn marked(mark: u8, part: Text?) -> [u8] {
  if part is some(text) { [mark] + text.bytes } else { [] }
}

spec fn Address.has_parts_of(self, other: Address) -> Bool {
  @path == or_top(other.path) and @query == other.query and @fragment == other.fragment
}

spec fn or_top(path: [Text]) -> [Text] {
  if path.is_empty() { [""] } else { path }
}

spec fn Address.has_tidy_parts(self) -> Bool {
  (every segment in @path { is_segment(segment.bytes, path_on(@site)) })
    and (if @query is some(query) { is_spelled(query.bytes, :query) })
    and (if @fragment is some(fragment) { is_spelled(fragment.bytes, :fragment) })
}

// Whether it's a web URL's scheme and host, in lowercase, with nothing after them.
spec fn is_site(site: Str) -> Bool {
  scheme_end = site.bytes.find_bytes("://") else return false
  site.bytes[0] != '/'
    and (every at in scheme_end + 3..site.size { site.bytes[at] is not '/' | '?' | '#' })
    and (every byte in site.bytes { byte is not 'A'..='Z' })
    and is_web_site(site) returns _
    and is_web_site(site)
}

// Whether the path has no . or .., and no empty segment before its last.
spec fn is_direct(path: [Text]) -> Bool {
  every depth, segment in path {
    is_name(segment) or (segment == "" and depth == path.size - 1)
  }
}

spec fn is_name(segment: Str) -> Bool { segment != "" and segment != "." and segment != ".." }

spec fn is_segment(text: [u8], part: Part) -> Bool {
  is_spelled(text, part) and not text.has('/') and not text.has('?')
}

// Whether each byte is allowed in this part, or starts an escape that's needed and is in capitals.
spec fn is_spelled(text: [u8], part: Part) -> Bool {
  every at in 0..text.size {
    part.allowed().has(text[at]) or is_needed_escape(text, at, part)
  }
}

spec fn is_needed_escape(text: [u8], at: Int, part: Part) -> Bool {
  0 <= at < text.size - 2
    and text[at] == '%'
    and hex_value(text[at + 1]) is some(high)
    and hex_value(text[at + 2]) is some(low)
    and not part.never_escaped().has(u8(high * 16 + low))
}

spec fn hex_value(digit: u8) -> u8? {
  match digit {
    '0'..='9' => digit - '0'
    'A'..='F' => digit - 'A' + 10
    else => none
  }
}

spec fn hex_digit(value: Int) -> u8 {
  u8.wrap(if value < 10 { '0' + value } else { 'A' + value - 10 })
}

// Lowercasing leaves the punctuation where it was.
proof fn lowercase_site(written: [u8], site: Str, scheme_end: Int, host_end: Int) {
  require written.find_bytes("://") == scheme_end, scheme_end + 3 <= host_end <= written.size
  require site.size == host_end,
    every at in 0..host_end { site.bytes[at] == written[at].lower_ascii() }
  claim site.bytes.find_bytes("://") == scheme_end

  prove every at in 0..=scheme_end {
    appears_at(site.bytes, "://", at) == appears_at(written, "://", at)
  }
}

// Whether `parse` will find the address's site, and the slash that follows it.
spec fn is_laid_out(written: [u8], address: Address) -> Bool {
  site = address.site
    else return written == ['/'] + address.after_slash() and not written.starts_with("//")
  written.find_bytes("://") is some(scheme_end)
    and written[0] != '/'
    and scheme_end + 3 <= site.size < written.size
    and (every at in scheme_end + 3..site.size { written[at] is not '/' | '?' | '#' })
    and written[..site.size] == site.bytes
    and written[site.size] == '/'
    and written[site.size + 1..] == address.after_slash()
}

proof fn lays_out(written: [u8], address: Address) {
  require address.is_spelled_by(written)
  claim is_laid_out(written, address)

  names_no_other_site(address)
}

proof fn cuts_apart(address: Address) {
  require address.has_tidy_parts()

  spec path = address.path.join("/")
  spec before_fragment = path + marked('?', address.query)
  claim address.after_slash().cut('#').0 == before_fragment
  claim address.after_slash().cut('#').1 == address.fragment?.bytes
  claim before_fragment.cut('?').0 == path and before_fragment.cut('?').1 == address.query?.bytes

  splits_apart(address.path)
}

proof fn splits_apart(path: [Text]) {
  require every segment in path { is_segment(segment.bytes, :other_path) }

  spec joined = path.join("/")
  claim not joined.has('?') and not joined.has('#')
  claim joined.parts('/') == or_top(path).map(segment => segment.bytes)

  if path.size > 1 {
    splits_apart(path[1..])
    prove joined == path[0].bytes + ['/'] + path[1..].join("/")
    parts_join(path[0].bytes, '/', path[1..].join("/"))
  }
}

// No escape has an ampersand in it, so cutting there breaks none.
proof fn pieces_are_spelled(query: [u8]) {
  decreases query.size
  claim if is_spelled(query, :query) {
    every piece in query.parts('&') { is_spelled(piece, :query) }
  }

  if is_spelled(query, :query) and query.find('&') is some(at) {
    pieces_are_spelled(query[at + 1..])
  }
}

proof fn joins_spelled(pieces: [[u8]]) {
  claim if every piece in pieces { is_spelled(piece, :query) } {
    is_spelled(pieces.join("&"), :query)
  }

  if pieces.size > 1 { joins_spelled(pieces[1..]) }
}
