import ./samples { compile_rows }

fn words(numbers: [u32]) -> List<u8> { numbers.flat_map(number => number.le_bytes().list()) }

fn pooled(text: Str) -> List<u8> { concat([words([u32(text.size)]), text]) }

// A map that was built earlier must never be misread, so a change here needs a new version.
test "the layout, worked by hand" {
  body = concat([
    words([93]),                           // 12: the root
    pooled("/b"),                          // 16
    pooled("Law"),                         // 22
    pooled(""),                            // 29
    pooled("a.csv"),                       // 33
    words([16, 16, 1, 1, 22, 29, 33, 2]),  // 42: the rule
    words([42, 0, 0]),                     // 74: the node for /old
    pooled("old"),                         // 86
    words([0, 0, 1, 86, 74]),              // 93: the root
  ])
  expect compile_rows(["exact,/old,/b,Law"])
    == concat(["RMAP", words([2, crc.crc32(0, body)]), body])
}

test "a destination, a department or a segment is stored once" {
  bytes = compile_rows(["exact,/a/page,/new,Law", "exact,/b/page,/new,Law", "folder,/c,/new/,Law"])
  for text in ["/new", "Law", "page"] { expect bytes.find_all_bytes(text).size == 1 }
}

test "an offset that doesn't fit in a word is refused" {
  expect to_word(0xffff_ffff) == 0xffff_ffff
  expect to_word(0x1_0000_0000) fails TooLarge {}
}
