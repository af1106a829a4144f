// Web addresses, each in a single spelling, so that a rule for /~jo also catches /%7Ejo.
part address/escapes, address/parsing, address/slashes, address/moving, proofs/address

import url
import ./query_string { Parameter, Parameters }

// The parts of a path between its slashes. /a/b is ["a", "b"], /a/ is ["a", ""] and / is [""].
pub type Segments = List<Text>

pub data Address {
  site: Text? = none,  // Such as https://example.org, or none for the site that the map covers.
  path: Segments,
  query: Text? = none,
  fragment: Text? = none,
}

Address is Shown {
  fn text(self) -> Text {
    claim result.bytes == @spelling()

    var text = "{@site else ""}/{@path.join("/")}"
    if @query is some(query) { text.add("?{query}") }
    if @fragment is some(fragment) { text.add("#{fragment}") }
    text
  }
}

// Whether it's this page of the map's own site, whatever its query and fragment.
pub fn Address.is_at(self, path: [Text]) -> Bool { @site is none and @path == path }

// The rest of this file is for proofs.

pub spec fn Address.spelling(self) -> [u8] {
  (if @site is some(site) { site.bytes } else { [] }) + ['/'] + @after_slash()
}

// Whether the address is in the single spelling, as all are that `parse` returns.
pub spec fn Address.is_tidy(self) -> Bool {
  @has_tidy_parts() and if @site is some(site) { is_site(site) } else { is_direct(@path) }
}

// Only a folder can have no segments.
pub spec fn Address.is_page(self) -> Bool { @is_tidy() and @path.size > 0 }

pub spec fn Address.has_parameter(self, parameter: Parameter) -> Bool {
  @query is some(query) and query_string.has(query, parameter)
}

pub spec fn Address.has_any_parameter(self) -> Bool {
  any parameter: Parameter { @has_parameter(parameter) }
}

// Nothing in a path, a query or a fragment can be taken for a host. A browser would do that after
// two slashes, and it reads a backslash as a slash, and drops tabs and line breaks.
pub proof fn names_no_other_site(address: Address) {
  require address.is_tidy()

  spec text = address.spelling()
  claim if address.site is some(site) { text.starts_with(site.bytes + ['/']) }
  claim if address.site is none {
    text[0] == '/' and (text.size == 1 or (text[1] > ' ' and text[1] is not '/' | '\\'))
  }
}
