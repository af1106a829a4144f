import ./layout { Version }
import ./samples { at, compile_rows, reseal }

test "a forged map is either explained or called damaged" {
  (first, version) = each(
    ("exact,/a,/b,Law", Version.paths_only),
    ("query,/a?x&y,/b,Law", Version.with_queries),
    ("exact,/a/,/b/,Law", Version.either_slash),
  )
  bytes = compile_rows(
    [first, "exact,/b,/c/d,Law", "folder,/c/,/e/,Art"],
    either_slash: version is :either_slash,
  )
  var explained = 0, refused = 0
  for position in layout.root_at..bytes.size {
    for byte in [u8(0), 1, 16, '/', 0xff] {
      var forged = copy bytes
      forged[position] = byte
      reseal(edit forged, version)
      map = map_file.open(forged)
      _ = trace_route(map, routes.follow(map, at("/a?x&y&z"), 10)) catch reason {
        expect reason == :damaged
        refused += 1
        continue
      }

      explained += 1
    }
  }

  expect explained > 0 and refused > 0
}
