// What a final slash means: a page has two forms, and a folder is the same with or without one.
part of address

// Returns the same path with its final slash added or removed. / has no other form.
pub fn other_form(path: [Text]) -> Segments? {
  claim (result is none) == (path.join("/") == "")
  claim if result is some(other) {
    if path.last() is some("") { other + [""] == path } else { other == path + [""] }
  }

  match path {
    [] | [""] => none
    [.., ""] => copy path[..path.size - 1]
    else => path + [""]
  }
}

// The segments that come before the rest of a visitor's path: all but that of a final slash.
pub fn Address.stem(self) -> [Text] {
  if @path.last() is some("") { @path[..@path.size - 1] } else { @path }
}

// Returns this address as a folder, so that /a and /a/ are the same. Another site's path may end in
// several slashes, and then it keeps them all, since it has to read back from its own spelling.
pub fn Address.as_folder(take self) -> Address {
  claim result.is_folder() and result.is_folder_of(old self)
  claim if (old self).is_tidy() { result.is_tidy() }

  var folder = self
  if not folder.is_folder() { _ = folder.path.pop() }

  folder
}

// Whether the path ends in no slash, or else in several.
pub fn Address.is_folder(self) -> Bool {
  @path.last() is not some("") or @stem().last() is some("")
}

// The rest of this file is for proofs.

// Whether this is the other address, less nothing but a final slash.
pub spec fn Address.is_folder_of(self, other: Address) -> Bool {
  @site == other.site
    and @query == other.query
    and @fragment == other.fragment
    and (@path == other.path or @path + [""] == other.path)
}

// A page's two forms are printed alike but for one final slash, and each is the other's other form.
pub proof fn forms_differ_by_a_slash(page: Address) {
  require page.site is none and page.is_page()

  spec text = page.path.join("/")
  claim if other_form(page.path) is some(other) {
    other_form(other) == page.path
      and (other.join("/") == text + ['/'] or other.join("/") + ['/'] == text)
  }
}
