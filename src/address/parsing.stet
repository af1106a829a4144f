// Reads a written address into its parts, each in its single spelling.
part of address

// Reads an address on the map's own site, which starts with a slash.
pub fn parse_local(written: [u8]) -> Address? {
  claim (result is not none) == written.starts_with("/")
  claim if result is some(address) { address.site is none and address.is_page() }
  claim if result is some(address) { address.keeps_punctuation_of(written) }

  claim every address: Address {
    if address.site is none and address.is_tidy() and written == ['/'] + address.after_slash() {
      result is some(read) and read.is_read_from(address)
    }
  }

  var address = split(none, try written.strip_prefix("/"))
  address.path = without_detours(address.path)
  address
}

// Reads an address on the map's own site, or else a full http or https URL. Another site's path is
// left as it is, since that site may give a meaning to its double slashes.
pub fn parse(written: [u8]) -> Address? {
  claim if result is some(address) { address.is_page() }
  claim if result is some(address) {
    address.keeps_punctuation_of(written[(address.site else "").size..])
  }

  // An address reads back from its own spelling, which is how a map stores it.
  claim every address: Address {
    if address.is_spelled_by(written) { result is some(read) and read.is_read_from(address) }
  }

  prove every address: Address {
    if address.is_spelled_by(written) { is_laid_out(written, address) }
  } by {
    lays_out(written, address)
  }

  // A browser would take //name for a host, where a server would take it for a path.
  if written.starts_with("//") { return none }
  if written.starts_with("/") { return parse_local(written) }

  host_start = (try written.find_bytes("://")) + 3
  host_end = host_start + written[host_start..].find_in_or_end(ascii_set("/?#"))

  // The host of a spelled address ends just where its site does.
  prove every address: Address {
    if address.is_spelled_by(written) {
      address.site?.bytes == written[..host_end]
        and written[host_end..] == ['/'] + address.after_slash()
    }
  }

  site = (try written[..host_end].utf8()).lower_ascii()
  if not is_web_site(site) { return none }
  proof lowercase_site(written, site, host_start - 3, host_end)
  rest = written[host_end..]
  split(site, rest.strip_prefix("/") else rest)
}

fn is_web_site(site: Str) -> Bool {
  parts = url.parse(site) else return false
  is_web = parts.normalized_scheme() is some("http" | "https")
  has_host = parts.raw_host is some(host) and not host.is_empty()
  is_web and has_host and parts.userinfo is none
}

// Splits what follows a path's first slash.
fn split(site: Text?, written: [u8]) -> Address {
  claim result.site == site and result.has_tidy_parts() and result.path.size > 0
  claim result.keeps_punctuation_of(written)
  claim every address: Address {
    if address.site == site and address.has_tidy_parts() and written == address.after_slash() {
      result.has_parts_of(address)
    }
  }

  (before_fragment, fragment) = written.cut('#')
  (path, query) = before_fragment.cut('?')
  prove every address: Address {
    if address.site == site and address.has_tidy_parts() and written == address.after_slash() {
      path.parts('/') == or_top(address.path).map(segment => segment.bytes)
        and query == address.query?.bytes
        and fragment == address.fragment?.bytes
    }
  } by {
    cuts_apart(address)
    splits_apart(address.path)
  }

  segments = path.split('/').map(segment => respell(segment, path_on(site)))
  prove segments.size == path.parts('/').size
  prove every depth, piece in path.parts('/') {
    if is_spelled(piece, path_on(site)) { segments[depth].bytes == piece }
  }

  prove every address: Address {
    if address.site == site and address.has_tidy_parts() and written == address.after_slash() {
      segments == or_top(address.path)
    }
  } by {
    prove every depth, segment in or_top(address.path) {
      path.parts('/')[depth] == segment.bytes and segments[depth] == segment
    }
  }

  Address {
    site,
    path: segments,
    query: query.map(text => respell(text, :query)),
    fragment: fragment.map(text => respell(text, :fragment)),
  }
}

// Merges repeated slashes and resolves . and .., as web servers do before they look for a page.
fn without_detours(path: [Text]) -> Segments {
  claim is_direct(result) and (path.is_empty() or result.size > 0)
  claim every segment in result { segment.is_empty() or path.has(segment) }
  claim if is_direct(path) { result == path }

  var kept = Segments()
  for done, segment in path {
    invariant if is_direct(path) {
      kept == path[..done] or (done == path.size and kept + [""] == path)
    }

    match segment {
      "" | "." => {}
      ".." => _ = kept.pop()
      else => kept.push(segment)
    }
  }

  if path.last() is some("" | "." | "..") { kept.push("") }
  kept
}

// The rest of this file is for proofs.

spec fn Address.is_spelled_by(self, written: [u8]) -> Bool { @is_tidy() and written == @spelling() }

// Whether it's the other address, as read from its spelling. The top folder, which has no segments,
// is spelled as the page /.
pub spec fn Address.is_read_from(self, other: Address) -> Bool {
  @site == other.site and @has_parts_of(other)
}

// Whether the query and the fragment are just as they were written, if they have nothing that
// README.md lists as escaped. This doesn't use the sets in escapes.stet, so that a slip there
// can't change the claim too.
spec fn Address.keeps_punctuation_of(self, written: [u8]) -> Bool {
  (before_fragment, fragment) = written.cut('#')
  is_kept(before_fragment.cut('?').1, @query) and is_kept(fragment, @fragment)
}

spec fn is_kept(written: [u8]?, read: Text?) -> Bool {
  text = written else return read is none
  read?.bytes == text or any byte in text { byte is not '!'..='~' or byte is '"' | '<' | '>' | '%' }
}
