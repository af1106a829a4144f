// Web addresses, each in a single spelling, so that a rule for /~jo also catches /%7Ejo.
part proofs/address

import url
import ./query_string { Parameter, Parameters }

// The parts of a path between its slashes. /a/b is ["a", "b"], /a/ is ["a", ""] and / is [""].
pub type Segments = List<Text>

pub data Address {
  site: Text? = none,  // Such as https://example.org, or none for the site that the map covers.
  path: Segments,
  query: Text? = none,
  fragment: Text? = none,
}

Address is Shown {
  fn text(self) -> Text {
    claim result.bytes == @spelling()

    var text = "{@site else ""}/{@path.join("/")}"
    if @query is some(query) { text.add("?{query}") }
    if @fragment is some(fragment) { text.add("#{fragment}") }
    text
  }
}

pub spec fn Address.spelling(self) -> [u8] {
  (if @site is some(site) { site.bytes } else { [] }) + ['/'] + @after_slash()
}

spec fn Address.is_spelled_by(self, written: [u8]) -> Bool { @is_tidy() and written == @spelling() }

// Whether it's the other address, as read from its spelling. The top folder, which has no segments,
// is spelled as the page /.
pub spec fn Address.is_read_from(self, other: Address) -> Bool {
  @site == other.site and @has_parts_of(other)
}

// Whether the address is in the single spelling, as all are that `parse` returns.
pub spec fn Address.is_tidy(self) -> Bool {
  @has_tidy_parts() and if @site is some(site) { is_site(site) } else { is_direct(@path) }
}

// Whether the query and the fragment are just as they were written, if they have nothing that
// README.md lists as escaped. This doesn't use the sets below, so that a slip there can't change
// the claim too.
spec fn Address.keeps_punctuation_of(self, written: [u8]) -> Bool {
  (before_fragment, fragment) = written.cut('#')
  is_kept(before_fragment.cut('?').1, @query) and is_kept(fragment, @fragment)
}

spec fn is_kept(written: [u8]?, read: Text?) -> Bool {
  text = written else return read is none
  read?.bytes == text or any byte in text { byte is not '!'..='~' or byte is '"' | '<' | '>' | '%' }
}

// Only a folder can have no segments.
pub spec fn Address.is_page(self) -> Bool { @is_tidy() and @path.size > 0 }

const unreserved = ascii_set_where(c => c.is_letter() or c.is_digit() or "-._~".has(c))
const kept_in_own_path = ascii_set_where(c => unreserved.has(c) or "!$&'()*+,;=:@/?[]".has(c))
const kept_elsewhere = ascii_set_where(c => kept_in_own_path.has(c) or "|\{}^\\`".has(c))
const kept_in_fragment = ascii_set_where(c => kept_elsewhere.has(c) or c == '#')

// Our own server takes each of these for its escape. It may not do that for a semicolon.
const plain_in_own_path = ascii_set_where(c => unreserved.has(c) or "!$&'()*+,=:@[]".has(c))

type Part = own_path | other_path | query | fragment

fn path_on(site: Text?) -> Part {
  if site is none { :own_path } else { :other_path }
}

// The characters that may stand for themselves. Any other is escaped.
fn Part.allowed(self) -> AsciiSet {
  match self {
    :own_path => kept_in_own_path
    :other_path | :query => kept_elsewhere
    :fragment => kept_in_fragment
  }
}

// The characters whose escapes are undone. In a query, a fragment or another site's path, an escape
// of punctuation may mean something else than the character does.
fn Part.never_escaped(self) -> AsciiSet {
  if self is :own_path { plain_in_own_path } else { unreserved }
}

// Reads an address on the map's own site, which starts with a slash.
pub fn parse_local(written: [u8]) -> Address? {
  claim (result is not none) == written.starts_with("/")
  claim if result is some(address) { address.site is none and address.is_page() }
  claim if result is some(address) { address.keeps_punctuation_of(written) }

  claim every address: Address {
    if address.site is none and address.is_tidy() and written == ['/'] + address.after_slash() {
      result is some(read) and read.is_read_from(address)
    }
  }

  var address = split(none, try written.strip_prefix("/"))
  address.path = without_detours(address.path)
  address
}

// Reads an address on the map's own site, or else a full http or https URL. Another site's path is
// left as it is, since that site may give a meaning to its double slashes.
pub fn parse(written: [u8]) -> Address? {
  claim if result is some(address) { address.is_page() }
  claim if result is some(address) {
    address.keeps_punctuation_of(written[(address.site else "").size..])
  }

  // An address reads back from its own spelling, which is how a map stores it.
  claim every address: Address {
    if address.is_spelled_by(written) { result is some(read) and read.is_read_from(address) }
  }

  prove every address: Address {
    if address.is_spelled_by(written) { is_laid_out(written, address) }
  } by {
    lays_out(written, address)
  }

  // A browser would take //name for a host, where a server would take it for a path.
  if written.starts_with("//") { return none }
  if written.starts_with("/") { return parse_local(written) }

  host_start = (try written.find_bytes("://")) + 3
  host_end = host_start + written[host_start..].find_in_or_end(ascii_set("/?#"))

  // The host of a spelled address ends just where its site does.
  prove every address: Address {
    if address.is_spelled_by(written) {
      address.site?.bytes == written[..host_end]
        and written[host_end..] == ['/'] + address.after_slash()
    }
  }

  site = (try written[..host_end].utf8()).lower_ascii()
  if not is_web_site(site) { return none }
  proof lowercase_site(written, site, host_start - 3, host_end)
  rest = written[host_end..]
  split(site, rest.strip_prefix("/") else rest)
}

fn is_web_site(site: Str) -> Bool {
  parts = url.parse(site) else return false
  is_web = parts.normalized_scheme() is some("http" | "https")
  has_host = parts.raw_host is some(host) and not host.is_empty()
  is_web and has_host and parts.userinfo is none
}

// Splits what follows a path's first slash.
fn split(site: Text?, written: [u8]) -> Address {
  claim result.site == site and result.has_tidy_parts() and result.path.size > 0
  claim result.keeps_punctuation_of(written)
  claim every address: Address {
    if address.site == site and address.has_tidy_parts() and written == address.after_slash() {
      result.has_parts_of(address)
    }
  }

  (before_fragment, fragment) = written.cut('#')
  (path, query) = before_fragment.cut('?')
  prove every address: Address {
    if address.site == site and address.has_tidy_parts() and written == address.after_slash() {
      path.parts('/') == or_top(address.path).map(segment => segment.bytes)
        and query == address.query?.bytes
        and fragment == address.fragment?.bytes
    }
  } by {
    cuts_apart(address)
    splits_apart(address.path)
  }

  segments = path.split('/').map(segment => respell(segment, path_on(site)))
  prove segments.size == path.parts('/').size
  prove every depth, piece in path.parts('/') {
    if is_spelled(piece, path_on(site)) { segments[depth].bytes == piece }
  }

  prove every address: Address {
    if address.site == site and address.has_tidy_parts() and written == address.after_slash() {
      segments == or_top(address.path)
    }
  } by {
    prove every depth, segment in or_top(address.path) {
      path.parts('/')[depth] == segment.bytes and segments[depth] == segment
    }
  }

  Address {
    site,
    path: segments,
    query: query.map(text => respell(text, :query)),
    fragment: fragment.map(text => respell(text, :fragment)),
  }
}

// Escapes what this part of a URL can't hold, and undoes the escapes that are never needed.
fn respell(written: [u8], part: Part) -> Text {
  claim is_spelled(result.bytes, part)
  claim if is_spelled(written, part) { result.bytes == written }

  // An escaped / or ? stays escaped, so it can't start another segment or a query.
  claim written.has('/') or not result.has('/')
  claim written.has('?') or not result.has('?')

  var text = "", at = 0
  while at < written.size {
    invariant is_spelled(text.bytes, part)
    invariant if is_spelled(written, part) { text.bytes == written[..at] }
    invariant written.has('/') or not text.has('/')
    invariant written.has('?') or not text.has('?')

    if escape_at(written, at) is some(byte) {
      add_byte(edit text, byte, part.never_escaped())
      at += 3
    } else {
      add_byte(edit text, written[at], part.allowed())
      at += 1
    }
  }

  text
}

fn escape_at(written: [u8], at: Size) -> u8? {
  ['%', high, low] = try written.slice(at, at + 3) else return none
  u8((try high.to_digit(16)) * 16 + (try low.to_digit(16)))
}

fn add_byte(edit text: Text, byte: u8, plain: AsciiSet) {
  claim if plain.has(byte) { text.bytes == (old text).bytes + [byte] }
  claim if not plain.has(byte) and not unreserved.has(byte) {
    text.bytes == (old text).bytes + ['%', hex_digit(byte / 16), hex_digit(byte % 16)]
  }

  if plain.has(byte) { text.push_char(Char(byte)) } else { text.add([byte].percent_encode()) }
}

// Merges repeated slashes and resolves . and .., as web servers do before they look for a page.
fn without_detours(path: [Text]) -> Segments {
  claim is_direct(result) and (path.is_empty() or result.size > 0)
  claim every segment in result { segment.is_empty() or path.has(segment) }
  claim if is_direct(path) { result == path }

  var kept = Segments()
  for done, segment in path {
    invariant if is_direct(path) {
      kept == path[..done] or (done == path.size and kept + [""] == path)
    }

    match segment {
      "" | "." => {}
      ".." => _ = kept.pop()
      else => kept.push(segment)
    }
  }

  if path.last() is some("" | "." | "..") { kept.push("") }
  kept
}

// Returns the same path with its final slash added or removed. / has no other form.
pub fn other_form(path: [Text]) -> Segments? {
  claim (result is none) == (path.join("/") == "")
  claim if result is some(other) {
    if path.last() is some("") { other + [""] == path } else { other == path + [""] }
  }

  match path {
    [] | [""] => none
    [.., ""] => copy path[..path.size - 1]
    else => path + [""]
  }
}

// A page's two forms are printed alike but for one final slash, and each is the other's other form.
pub proof fn forms_differ_by_a_slash(page: Address) {
  require page.site is none and page.is_page()

  spec text = page.path.join("/")
  claim if other_form(page.path) is some(other) {
    other_form(other) == page.path
      and (other.join("/") == text + ['/'] or other.join("/") + ['/'] == text)
  }
}

// Whether it's this page of the map's own site, whatever its query and fragment.
pub fn Address.is_at(self, path: [Text]) -> Bool { @site is none and @path == path }

pub spec fn Address.has_parameter(self, parameter: Parameter) -> Bool {
  @query is some(query) and query_string.has(query, parameter)
}

pub spec fn Address.has_any_parameter(self) -> Bool {
  any parameter: Parameter { @has_parameter(parameter) }
}

// Returns this address without the parameters that a query rule matched.
pub fn Address.without(self, matched: Parameters) -> Address {
  claim @loses(matched, result)
  claim if @is_tidy() { result.is_tidy() }

  proof pieces_are_spelled((@query else "").bytes)
  proof joins_spelled(query_string.pieces_left((@query else "").bytes, matched))
  Address { ..self, query: query_string.without(@query else "", matched) }
}

// Whether what's left is this address, with just the pieces of its query that weren't matched.
pub spec fn Address.loses(self, matched: Parameters, left: Address) -> Bool {
  others = query_string.pieces_left(@query else "", matched)
  left.site == @site
    and left.path == @path
    and left.fragment == @fragment
    and (every parameter: Parameter {
      left.has_parameter(parameter) == (@has_parameter(parameter) and not matched.has(parameter))
    })
    and if left.query is some(query) {
      others.size > 0 and query.bytes == others.join("&")
    } else {
      others.is_empty()
    }
}

// Returns where a visitor of this address lands when sent to `target`. Their query and fragment go
// with them, unless the target has its own.
pub fn Address.sent_to(self, target: Address) -> Address {
  claim result.site == target.site and result.path == target.path
  claim @keeps_extras(target, result)
  claim if @is_tidy() and target.is_tidy() { result.is_tidy() }

  Address { ..target, query: target.query else @query, fragment: target.fragment else @fragment }
}

// Returns where a visitor lands when the folder made of their first `depth` segments has moved.
pub fn Address.moved_to(self, folder: Address, depth: Size) -> Address {
  require depth <= @path.size

  // The rest of the path is kept, and the visitor has no say in the site.
  spec joined = folder.stem() + @path[depth..]
  claim result.path == if joined.size == 0 { [""] } else { joined }
  claim result.site == folder.site and @keeps_extras(folder, result)
  claim if @site is none and @is_tidy() and folder.is_tidy() and folder.is_folder() {
    result.is_tidy()
  }

  // A segment of our own site needs no other spelling on another.
  prove if @site is none and @is_tidy() {
    every segment in @path { is_segment(segment.bytes, path_on(folder.site)) }
  }

  var path = folder.stem() + @path[depth..]
  if path.is_empty() { path.push("") }
  @sent_to(Address { ..folder, path })
}

// Whether the landing has the target's query and fragment, or else the visitor's.
pub spec fn Address.keeps_extras(self, target: Address, landing: Address) -> Bool {
  landing.query == (if target.query is none { @query } else { target.query })
    and landing.fragment == (if target.fragment is none { @fragment } else { target.fragment })
}

// The segments that come before the rest of a visitor's path: all but that of a final slash.
pub fn Address.stem(self) -> [Text] {
  if @path.last() is some("") { @path[..@path.size - 1] } else { @path }
}

// Returns this address as a folder, so that /a and /a/ are the same. Another site's path may end in
// several slashes, and then it keeps them all, since it has to read back from its own spelling.
pub fn Address.as_folder(take self) -> Address {
  claim result.is_folder() and result.is_folder_of(old self)
  claim if (old self).is_tidy() { result.is_tidy() }

  var folder = self
  if not folder.is_folder() { _ = folder.path.pop() }

  folder
}

// Whether the path ends in no slash, or else in several.
pub fn Address.is_folder(self) -> Bool {
  @path.last() is not some("") or @stem().last() is some("")
}

// Whether this is the other address, less nothing but a final slash.
pub spec fn Address.is_folder_of(self, other: Address) -> Bool {
  @site == other.site
    and @query == other.query
    and @fragment == other.fragment
    and (@path == other.path or @path + [""] == other.path)
}

// The rest of the visitor's path follows all of the folder's destination, as it was written. This
// doesn't use `stem`, so that a slip there can't change the claim too.
pub proof fn keeps_written_folder(to: Address, visitor: Address, depth: Size) {
  require depth <= visitor.path.size

  spec written = if to.path.last() is some("") { to.path[..to.path.size - 1] } else { to.path }
  claim visitor.moved_to(to.as_folder(), depth).path == or_top(written + visitor.path[depth..])
}

// Nothing in a path, a query or a fragment can be taken for a host. A browser would do that after
// two slashes, and it reads a backslash as a slash, and drops tabs and line breaks.
pub proof fn names_no_other_site(address: Address) {
  require address.is_tidy()

  spec text = address.spelling()
  claim if address.site is some(site) { text.starts_with(site.bytes + ['/']) }
  claim if address.site is none {
    text[0] == '/' and (text.size == 1 or (text[1] > ' ' and text[1] is not '/' | '\\'))
  }
}
