// The values that a table holds, and how they're spelled in a tree's keys.
import big { Integer }
import json

part proofs/values

pub type Kind = int | text | bool

// Only a sum can be wide, so no table holds one. It's boxed so that other values stay small.
pub type Value = null | bool(Bool) | int(Int) | text(Text) | wide(Box<Wide>)

// A whole number that's beyond an int's range.
pub type Wide = Integer where it.to_int() is none

// A row has one value for each of its table's columns.
pub type Row = List<Value>

// Returns none for null, which belongs to no kind.
pub fn Value.kind(self) -> Kind? {
  match self {
    :null => none
    :bool(_) => Kind.bool
    :int(_) | :wide(_) => Kind.int
    :text(_) => Kind.text
  }
}

// The number that a value is, or 0 if it isn't one.
pub spec fn number_of(value: Value) -> Int {
  match value {
    :int(number) => number
    :wide(number) => number.value.value()
    else => 0
  }
}

// Returns the exact sum of two numbers.
pub fn Value.plus(self, other: Value) -> Value {
  claim result is :int(_) | :wide(_) and number_of(result) == number_of(self) + number_of(other)

  if (self, other) is (:int(a), :int(b)) and a.checked_add(b) is some(sum) { return :int(sum) }
  exact = @integer().add(other.integer())
  if exact.to_int() is some(sum) { :int(sum) } else { :wide(Box.of(exact)) }
}

fn Value.integer(self) -> Integer {
  match self {
    :int(number) => Integer.from_int(number)
    :wide(number) => number.value
    else => panic("only numbers are added")
  }
}

// Null comes before all other values, and texts go by their code points, as their UTF-8 does.
pub spec fn precedes(first: Value, second: Value) -> Bool {
  match (first, second) {
    (:bool(a), :bool(b)) => b and not a
    (:int(_) | :wide(_), :int(_) | :wide(_)) => number_of(first) < number_of(second)
    (:text(a), :text(b)) => a < b
    else => kind_rank(first) < kind_rank(second)
  }
}

// No column mixes kinds, so they're just in the order of their keys.
spec fn kind_rank(value: Value) -> Int {
  match value {
    :null => 0
    :bool(_) => 1
    :int(_) => 2
    :text(_) => 3
    :wide(_) => if number_of(value) < 0 { 2 } else { 4 }
  }
}

pub fn Value.is_before(self, other: Value) -> Bool {
  claim result == precedes(self, other)

  match (self, other) {
    (:bool(a), :bool(b)) => a < b
    (:int(a), :int(b)) => a < b
    (:text(a), :text(b)) => a < b
    (:int(_) | :wide(_), :int(_) | :wide(_)) => @integer().compare(other.integer()) < 0
    (:null, _) => other is not :null
    (:bool(_), :int(_) | :text(_) | :wide(_)) | (:int(_), :text(_)) => true
    (:wide(number), :text(_)) => number.negative
    (:text(_), :wide(number)) => not number.negative
    else => false
  }
}

pub spec fn value_json(value: Value) -> [u8] {
  match value {
    :null => "null".bytes
    :bool(flag) => if flag { "true".bytes } else { "false".bytes }
    :int(number) => signed_decimal(number)
    :text(text) => json.quoted(text.bytes)
    :wide(_) => signed_decimal(number_of(value))
  }
}

pub fn Value.add_json(self, edit out: Text) {
  claim out == old out + value_json(self)

  match self {
    :null => out.add("null")
    :bool(flag) => out.add("{flag}")
    :int(number) => out.add_int(number)
    :text(text) => json.quote_into(edit out, text)
    :wide(number) => out.add(number.value.decimal())
  }
}

pub fn Value.json(self) -> Text {
  var out = ""
  @add_json(edit out)
  out
}

pub spec fn key_bytes(value: Value) -> [u8] {
  match value {
    :null => [0]
    :bool(flag) => [if flag { 2 } else { 1 }]
    :int(number) => [3] + int_bytes(number)
    :text(text) => [4] + text_bytes(text.bytes)
    :wide(_) => wide_bytes(number_of(value))
  }
}

spec fn wide_bytes(number: Int) -> [u8] {
  if number < 0 {
    [2, 255] + inverted(magnitude_bytes(-number))
  } else {
    [5] + magnitude_bytes(number)
  }
}

// A 1 for each digit comes first, so that a longer number sorts after a shorter one.
spec fn magnitude_bytes(number: Int) -> [u8] {
  repeated_byte(1, digits_of(number).size) + [0] + digits_of(number)
}

// They're in base 256.
spec fn digits_of(number: Int) -> [u8] {
  claim if number >= 0 { big_endian(result) == number }

  if number <= 0 { [] } else { digits_of(number / 256) + [u8(number % 256)] }
}

pub spec fn inverted(bytes: [u8]) -> [u8] { bytes.map(byte => ~byte) }

spec fn int_bytes(number: Int) -> [u8] { big_endian_bytes(max(number + (1 << 63), 0), 8) }

spec fn text_bytes(text: [u8]) -> [u8] { text.map(byte => byte +% 1) + [0] }

// Appends the value to a key. Keys sort as their values do, and no value's bytes are the start of
// another's of its kind, so a key of several values sorts by the first, then by the second, and so
// on.
pub fn Value.add_key(self, edit key: List<u8>) {
  claim key == old key + key_bytes(self)

  match self {
    :null => key.push(0)
    :bool(flag) => key.push(if flag { 2 } else { 1 })
    :int(number) => {
      key.push(3)
      key.put_be64(u64.wrap(number) ^ (1 << 63))
    }
    :text(text) => {
      // UTF-8 never has the byte 255, so adding 1 to each byte frees 0 to mark the end.
      key.push(4)
      for byte in text.bytes { key.push(byte + 1) }
      key.push(0)
    }
    :wide(number) => key.append(wide_key(number.value))
  }
}

fn wide_key(number: Integer) -> List<u8> {
  claim result == wide_bytes(number.value())

  digits = number.magnitude.bytes()
  proof digits_are_unique(digits)
  magnitude = concat([List.filled(digits.size, u8(1)), [0], digits])

  // No first byte is free between those of true and an int, but no key has 255 after true.
  if number.negative {
    concat([[2, 255], magnitude.map(byte => ~byte)])
  } else {
    concat([[5], magnitude])
  }
}

pub spec fn sort_bytes(value: Value) -> [u8] {
  if value == :bool(true) { key_bytes(value) + [0] } else { key_bytes(value) }
}

// This is like `add_key`, but no value's bytes are the start of another's, whatever their kinds.
pub fn Value.add_sort_key(self, edit key: List<u8>) {
  claim key == old key + sort_bytes(self)

  @add_key(edit key)
  if self is :bool(true) { key.push(0) }
}

pub fn Value.key(self) -> List<u8> {
  var key = List<u8>()
  @add_key(edit key)
  key
}

// Returns a bound that's above every key whose first values are those of `prefix`, and below every
// later key.
pub fn key_after(prefix: [u8]) -> List<u8> { concat([prefix, [255]]) }
