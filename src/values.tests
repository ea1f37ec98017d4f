const ascending: List<List<Value>> = [
  [:null, :bool(false), :bool(true)],
  [:null, :int(Int.min_value()), :int(-1), :int(0), :int(255), :int(256), :int(Int.max_value())],
  [:null, :text(""), :text("\0"), :text("a"), :text("a\0"), :text("ab"), :text("é"), :text("😀")],
]

// Returns `number` times 2 to the power of `shift`.
fn doubled(number: Int, shift: Int) -> Value {
  var value = Value.int(number)
  for _ in 0..shift { value = value.plus(value) }
  value
}

fn ascending_sums() -> List<Value> {
  (least, greatest) = (Value.int(Int.min_value()), Value.int(Int.max_value()))
  negative = [doubled(-1, 200), doubled(-2, 64), doubled(-1, 64), least.plus(:int(-1)), least]
  positive = [greatest, greatest.plus(:int(1)), doubled(1, 64), doubled(2, 64), doubled(1, 200)]
  negative.map(value => value) + positive.map(value => value)
}

test "a sum is exact, and is an int whenever it fits in one" (a: Int, b: Int, c: Int) {
  sum = Value.int(a).plus(:int(b)).plus(:int(c))
  exact = i128(a) + b + c
  expect sum.json() == exact.text()
  expect (sum is :int(_)) == (Int.of(exact) is not none)
}

test "a sum can outgrow 128 bits" {
  expect doubled(-1, 130).json() == "-1361129467683753853853498429727072845824"
}

test "values and their keys are in the same order" {
  for values in ascending + [[Value.null] + ascending_sums()] {
    for i, a in values {
      for j, b in values {
        expect a.is_before(b) == (i < j)
        expect (a.key() < b.key()) == (i < j)
      }
    }
  }
}

test "any two values are in one order, whatever their kinds" (a: Value, b: Value) {
  for first in [a, :null, :bool(true), :text("")] + ascending_sums() {
    for second in [b, :bool(true), :text("")] + ascending_sums() {
      expect first.is_before(second) == (first.key() < second.key())
    }
  }
}

test "a key of two values sorts by the first and then the second" (a: (Text, Int), b: (Text, Int)) {
  expect (pair_key(a) < pair_key(b)) == (a < b)
}

fn pair_key(pair: (Text, Int)) -> List<u8> { Value.text(pair.0).key() + Value.int(pair.1).key() }

test "a prefix and the key after it enclose just the keys with that first value" (
  first: Value,
  other: Value,
  second: Value,
) {
  for value in [first, other] {
    key = value.key() + second.key()
    expect (first.key() <= key and key < key_after(first.key())) == (value == first)
  }
}

test "values are written as JSON" {
  values: List<Value> = [:null, :bool(true), :int(-7), :text("a\"\n")]
  expect values.map(value => value.json()) == ["null", "true", "-7", `"a\"\n"`]
}
