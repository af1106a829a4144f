import crc
import ./layout
import ./samples { at, compile_rows }

test "a forged map is either explained or called damaged" {
  bytes = compile_rows(["exact,/a,/b,Law", "exact,/b,/c/d,Law", "folder,/c/,/e/,Art"])
  var explained = 0, refused = 0
  for position in layout.root_at..bytes.size {
    for byte in [u8(0), 1, 16, '/', 0xff] {
      var forged = copy bytes
      forged[position] = byte
      forged.store_le32(layout.checksum_at, crc.crc32(0, forged[layout.root_at..]))
      map = map_file.open(forged)
      _ = trace_route(map, routes.follow(map, at("/a"), 10)) catch reason {
        expect reason == :damaged
        refused += 1
        continue
      }

      explained += 1
    }
  }

  expect explained > 0 and refused > 0
}
