fn are_alike(one: Str, other: Str) -> Bool { parameters(one) == parameters(other) }

test are_alike {
  "id=7&t=x", "t=x&id=7"   => true
  "id=7", "&id=7&&id=7&"   => true
  "id", "id="              => true
  "q=node%2F7", "q=node/7" => true
  "%69d=%e9", "id=%E9"     => true
  "a+b=c+d", "a%20b=c%20d" => true
  "a=b=c", "a=b%3Dc"       => true
  "a=100%", "a=100%25"     => true
  "a=b=c", "a%3Db=c"       => false
  "a=b&c", "a=b%26c"       => false
  "a=b&c", "a=b;c"         => false
  "a=b+c", "a=b%2Bc"       => false
  "a=%2541", "a=A"         => false
  "a=%E8", "a=%E9"         => false
  "id=7", "ID=7"           => false
  "id=7", "id=70"          => false
  "", "="                  => false
}

// There are few bytes, so that one name often starts another.
table Letter | byte: u8 {
  lowest     | 0
  space      | ' '
  equals     | '='
  a          | 'a'
  highest    | 0xff
}

data Pair { name: List<Letter>, value: List<Letter> }

fn bytes_of(letters: [Letter]) -> List<u8> { letters.map(letter => letter.byte) }

fn Pair.decoded(self) -> (List<u8>, List<u8>) { (bytes_of(@name), bytes_of(@value)) }

fn Pair.parameter(self) -> Parameter {
  parameter("{bytes_of(@name).percent_encode()}={bytes_of(@value).percent_encode()}")
    else panic("the piece isn't empty")
}

test "parameters sort by their decoded bytes, name before value" (one: Pair, drawn: Pair) {
  for other in [
    drawn,
    Pair { ..drawn, name: one.name },
    Pair { ..drawn, name: one.name + drawn.name },
  ] {
    expect (one.parameter() < other.parameter()) == (one.decoded() < other.decoded())
    expect (one.parameter() == other.parameter()) == (one == other)
  }
}

fn left_of(query: Str, dropped: Str) -> Text? { without(query, parameters(dropped)) }

test left_of {
  "utm=x&id=7", "id=7"              => "utm=x"
  "id=8&&%69d=7&b=%2F&id=7", "id=7" => "id=8&b=%2F"
  "z&t=a+b&=&y=&t=a%20b", "t=a%20b" => "z&=&y="
  "print=&id=7&", "id=7&print"      => none
}
