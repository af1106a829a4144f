import ./samples { compile_rows }

fn words(numbers: [u32]) -> List<u8> { numbers.flat_map(number => number.le_bytes().list()) }

fn pooled(text: Str) -> List<u8> { concat([words([u32(text.size)]), text]) }

// A map that was built earlier must never be misread, so a change here needs a new version.
test "the layout, worked by hand" {
  body = concat([
    words([93]),                           // 12: the root
    pooled("/b"),                          // 16
    pooled("Law"),                         // 22
    pooled(""),                            // 29
    pooled("a.csv"),                       // 33
    words([16, 16, 1, 1, 22, 29, 33, 2]),  // 42: the rule
    words([42, 0, 0]),                     // 74: the node for /old
    pooled("old"),                         // 86
    words([0, 0, 1, 86, 74]),              // 93: the root
  ])
  expect compile_rows(["exact,/old,/b,Law"])
    == concat(["RMAP", words([2, crc.crc32(0, body)]), body])
}

test "the layout with a query rule, worked by hand" {
  body = concat([
    words([16]),                           // 12: the root
    words([0, 0, 0]),                      // 16: the root, with no other rules
    pooled("b&a=1"),                       // 28
    pooled("/b"),                          // 37
    pooled("Law"),                         // 43
    pooled(""),                            // 50
    pooled("a.csv"),                       // 54
    words([37, 37, 1, 1, 43, 50, 54, 2]),  // 63: the rule
    words([28, 63]),                       // 95: the query record
    words([95, 0, 0]),                     // 103: the node for a=1 and b
    pooled("62 "),                         // 115
    words([0, 0, 1, 115, 103]),            // 122: the node for a=1
    pooled("61 31"),                       // 142
    words([0, 0, 1, 142, 122]),            // 151: the top of the page's tree
    words([151, 0, 0]),                    // 171: the node for /old
    pooled("old"),                         // 183
    words([0, 0, 1, 183, 171]),            // 190: the root of the tree of pages
    words([190]),
  ])
  expect compile_rows(["query,/old?b&a=1,/b,Law"])
    == concat(["RMAP", words([3, crc.crc32(1, body)]), body])
}

test "a map whose pages borrow rules differs only in its header and its last word" {
  (row, last) = each(("exact,/old,/b,Law", words([0])), ("query,/old?b&a=1,/b,Law", words([])))
  body = concat([compile_rows([row])[layout.root_at..], last])
  expect compile_rows([row], either_slash: true)
    == concat(["RMAP", words([4, crc.crc32(2, body)]), body])
}

test "a destination, a department or a segment is stored once" {
  bytes = compile_rows(["exact,/a/page,/new,Law", "exact,/b/page,/new,Law", "folder,/c,/new/,Law"])
  for text in ["/new", "Law", "page"] { expect bytes.find_all_bytes(text).size == 1 }
}

test "an offset that doesn't fit in a word is refused" {
  expect to_word(0xffff_ffff) == 0xffff_ffff
  expect to_word(0x1_0000_0000) fails TooLarge {}
}
