// The terms and lemmas behind the claims of address.stet.
part of address

spec fn Address.has_tidy_parts(self) -> Bool {
  (every segment in @path { is_segment(segment.bytes) })
    and (if @query is some(query) { is_spelled(query.bytes) })
    and (if @fragment is some(fragment) { is_spelled(fragment.bytes) })
}

// Whether it's a web URL's scheme and host, in lowercase, with nothing after them.
spec fn is_site(site: Str) -> Bool {
  scheme_end = site.bytes.find_bytes("://") else return false
  site.bytes[0] != '/'
    and (every at in scheme_end + 3..site.size { site.bytes[at] is not '/' | '?' | '#' })
    and (every byte in site.bytes { byte is not 'A'..='Z' })
    and is_web_site(site) returns _
    and is_web_site(site)
}

// Whether the path has no . or .., and no empty segment before its last.
spec fn is_direct(path: [Text]) -> Bool {
  every depth, segment in path {
    is_name(segment) or (segment == "" and depth == path.size - 1)
  }
}

spec fn is_name(segment: Str) -> Bool { segment != "" and segment != "." and segment != ".." }

spec fn is_segment(text: [u8]) -> Bool {
  is_spelled(text) and not text.has('/') and not text.has('?')
}

// Whether each byte is allowed in a URL, or starts an escape that's needed and is in capitals.
spec fn is_spelled(text: [u8]) -> Bool {
  every at in 0..text.size { allowed.has(text[at]) or is_needed_escape(text, at) }
}

spec fn is_needed_escape(text: [u8], at: Int) -> Bool {
  0 <= at < text.size - 2
    and text[at] == '%'
    and hex_value(text[at + 1]) is some(high)
    and hex_value(text[at + 2]) is some(low)
    and not unreserved.has(u8(high * 16 + low))
}

spec fn hex_value(digit: u8) -> u8? {
  match digit {
    '0'..='9' => digit - '0'
    'A'..='F' => digit - 'A' + 10
    else => none
  }
}

spec fn hex_digit(value: Int) -> u8 {
  u8.wrap(if value < 10 { '0' + value } else { 'A' + value - 10 })
}

// Lowercasing leaves the punctuation where it was.
proof fn lowercase_site(written: [u8], site: Str, scheme_end: Int, host_end: Int) {
  require written.find_bytes("://") == scheme_end, scheme_end + 3 <= host_end <= written.size
  require site.size == host_end,
    every at in 0..host_end { site.bytes[at] == written[at].lower_ascii() }
  claim site.bytes.find_bytes("://") == scheme_end

  prove every at in 0..=scheme_end {
    appears_at(site.bytes, "://", at) == appears_at(written, "://", at)
  }
}
