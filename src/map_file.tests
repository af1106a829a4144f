import ./samples { at, compile_rows, reseal }

fn sample(either_slash: Bool = false) -> List<u8> {
  compile_rows(
    [
      "folder,/sci/,/science/,Science",
      "folder,/sci/phys/labs/,https://labs.example/,Labs",
      "exact,/sci/phys/labs/fees,/fees,Physics",
      "exact,/sci/phys/labs/fees,/fees,Bursar",
      "exact,/sci,/about,Press",
      "exact,/fees,/tuition,Bursar",
    ],
    either_slash,
  )
}

fn found_in(map: MapFile, written: Str) -> Text? {
  found = try map.find(at(written).path)
  departments = map.sources(found).map(source => source.department).join("+")
  chain = "{map.written_destination(found)} {map.destination(found)} {map.chain_length(found)}"
  "{found.kind} {found.depth} {chain} {departments}"
}

fn found_in_sample(written: Str) -> Text? { found_in(open(sample()), written) }

test found_in_sample {
  "/"                    => none
  "/science"             => none
  "/Sci/a"               => none
  "/fees/a"              => none
  "/sci"                 => "exact 1 /about /about 1 Press"
  "/sci/"                => "folder 1 /science /science 1 Science"
  "/sci/phys"            => "folder 1 /science /science 1 Science"
  "/sci/phys/labsx"      => "folder 1 /science /science 1 Science"
  "/sci/phys/labs"       => "folder 3 https://labs.example/ https://labs.example/ 1 Labs"
  "/sci/phys/labs/fees"  => "exact 4 /fees /tuition 2 Physics+Bursar"
  "/sci/phys/labs/fees/" => "folder 3 https://labs.example/ https://labs.example/ 1 Labs"
}

fn found_either_way(written: Str) -> Text? { found_in(open(sample(either_slash: true)), written) }

test found_either_way {
  "/"                    => none
  "/fees/a"              => none
  "/fees%2F"             => none
  "/fees/"               => "exact 2 /tuition /tuition 1 Bursar"
  "/sci"                 => "exact 1 /about /about 1 Press"
  "/sci/"                => "exact 2 /about /about 1 Press"
  "/sci/phys/"           => "folder 1 /science /science 1 Science"
  "/sci/phys/labs/fees/" => "exact 5 /fees /tuition 2 Physics+Bursar"
}

test "damage can't pass a map off as one of another version" {
  row = each("exact,/a,/b,Law", "query,/a?x,/b,Law")
  bytes = compile_rows([row], either_slash: each(false, true))
  var changed = copy bytes
  changed[layout.version_at] = each(2, 3, 4)
  if changed != bytes { expect open(changed) fails :damaged }
}

test "a node's children are found however many there are" (names: List<u8>, wanted: u8) {
  rows = names.map(name => "exact,/{name},/to/{name},Law")
  map = open(compile_rows(rows.map(row => row[..])))
  for name in names + [wanted] {
    expect map.find(["{name}"]).map(found => map.destination(found).text())
      == if names.has(name) { "/to/{name}" } else { none }
  }
}

test "a map that's cut short, or has any bit flipped, is refused" {
  either_slash = each(false, true)
  bytes = if each(false, true) {
    compile_rows(["query,/p?id=7,/fees,Law"], either_slash)
  } else {
    sample(either_slash)
  }

  for position in 0..bytes.size {
    expect open(bytes[..position]) fails _
    for bit in 0..8 {
      var flipped = copy bytes
      flipped[position] ^= u8(1) << bit
      expect open(flipped) fails _
    }
  }
}

test "a refusal says what's wrong" {
  expect open("kind,from,to") fails :not_a_map
  expect open("RMAP\u{1}\0\0\0") fails :other_version
  expect open("RMAP\u{5}\0\0\0") fails :other_version
  expect open(sample() + [0]) fails :damaged
}

test "an offset that leads out of the file is damage, even under a good checksum" {
  var bytes = sample()
  bytes.store_le32(layout.root_at, u32(bytes.size))
  reseal(edit bytes, :paths_only)
  expect open(bytes).find(["sci"]) fails :damaged
}

fn query_winner(written: Str) -> Text? {
  map = open(compile_rows([
    "query,/p?id=7,/seven,Law",
    "query,/p?lang=fr&id=7,/sept,Law",
    "query,/p?id=70,/seventy,Law",
    "query,/p?id-=1,/dash,Law",
    "query,/p?cat=3,/news,Law",
    "query,/p?x&y&z,/xyz,Law",
    "query,/p/q/?id=7,/below,Law",
    "exact,/p,/search,Law",
  ]))
  map.destination(try map.find_query(at(written))).text()
}

test query_winner {
  "/p"                        => none
  "/p?"                       => none
  "/p?ID=7&id=8&lang=fr&x&y"  => none
  "/p/?id=7"                  => none
  "/p/q?id=7"                 => none
  "/p/q/?id=7"                => "/below"
  "/p?a&id=8&%69d=7&z"        => "/seven"
  "/p?id=7&x=1&lang=fr&cat=3" => "/sept"
  "/p?id=7&cat=3"             => "/news"
  "/p?id=70&id=7"             => "/seven"
  "/p?id-=1&id=70"            => "/seventy"
  "/p?z&lang=fr&y=&id=7&x"    => "/xyz"
}

// Each bit of a number is a parameter.
fn flags_in(bits: u8) -> List<Text> {
  List.filled_by(8, bit => bit).filter(bit => (bits >> bit) % 2 == 1).map(bit => "f{bit}")
}

test "the search finds the rule that looking at every rule does" (drawn: List<u8>) {
  rules = drawn.filter(bits => bits != 0)
  rows = rules.map(bits => "query,/p?{flags_in(bits).reversed().join("&")},/{bits},Law")
  map = open(compile_rows(rows.map(row => row[..])))
  for visitor in u8(0)..=255 {
    matching = rules.filter(bits => (bits & visitor) == bits)
    expect map.find_query(at("/p?{flags_in(visitor).join("&")}"))
        .map(found => map.destination(found).text())
      == matching.min_by(bits => (-flags_in(bits).size, flags_in(bits))).map(bits => "/{bits}")
  }
}
