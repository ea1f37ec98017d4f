const ascending: List<List<Value>> = [
  [:null, :bool(false), :bool(true)],
  [:null, :int(Int.min_value()), :int(-1), :int(0), :int(255), :int(256), :int(Int.max_value())],
  [:null, :text(""), :text("\0"), :text("a"), :text("a\0"), :text("ab"), :text("é"), :text("😀")],
]

test "values and their keys are in the same order" {
  for values in ascending {
    for i, a in values {
      for j, b in values {
        expect a.is_before(b) == (i < j)
        expect (a.key() < b.key()) == (i < j)
      }
    }
  }
}

test "a key of two values sorts by the first and then the second" (a: (Text, Int), b: (Text, Int)) {
  expect (pair_key(a) < pair_key(b)) == (a < b)
}

fn pair_key(pair: (Text, Int)) -> List<u8> { Value.text(pair.0).key() + Value.int(pair.1).key() }

test "a prefix and the key after it enclose just the keys with that first value" (
  first: Value,
  other: Value,
  second: Value,
) {
  for value in [first, other] {
    key = value.key() + second.key()
    expect (first.key() <= key and key < key_after(first.key())) == (value == first)
  }
}

test "values are written as JSON" {
  values: List<Value> = [:null, :bool(true), :int(-7), :text("a\"\n")]
  expect values.map(value => value.json()) == ["null", "true", "-7", `"a\"\n"`]
}
