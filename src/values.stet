// The values that a table holds, and how they're spelled in a tree's keys.
import json

part proofs/values

pub type Kind = int | text | bool

pub type Value = null | bool(Bool) | int(Int) | text(Text)

// A row has one value for each of its table's columns.
pub type Row = List<Value>

// Returns none for null, which belongs to no kind.
pub fn Value.kind(self) -> Kind? {
  match self {
    :null => none
    :bool(_) => Kind.bool
    :int(_) => Kind.int
    :text(_) => Kind.text
  }
}

// Null comes before all other values, and texts go by their code points, as their UTF-8 does.
pub spec fn precedes(first: Value, second: Value) -> Bool {
  match (first, second) {
    (:bool(a), :bool(b)) => b and not a
    (:int(a), :int(b)) => a < b
    (:text(a), :text(b)) => a < b
    else => kind_rank(first) < kind_rank(second)
  }
}

spec fn kind_rank(value: Value) -> Int {
  match value {
    :null => 0
    :bool(_) => 1
    :int(_) => 2
    :text(_) => 3
  }
}

pub fn Value.is_before(self, other: Value) -> Bool {
  claim result == precedes(self, other)

  match (self, other) {
    (:bool(a), :bool(b)) => a < b
    (:int(a), :int(b)) => a < b
    (:text(a), :text(b)) => a < b
    (:null, _) => other is not :null
    (:bool(_), :int(_) | :text(_)) | (:int(_), :text(_)) => true
    else => false
  }
}

pub spec fn value_json(value: Value) -> [u8] {
  match value {
    :null => "null".bytes
    :bool(flag) => if flag { "true".bytes } else { "false".bytes }
    :int(number) => signed_decimal(number)
    :text(text) => json.quoted(text.bytes)
  }
}

pub fn Value.add_json(self, edit out: Text) {
  claim out == old out + value_json(self)

  match self {
    :null => out.add("null")
    :bool(flag) => out.add("{flag}")
    :int(number) => out.add_int(number)
    :text(text) => json.quote_into(edit out, text)
  }
}

pub fn Value.json(self) -> Text {
  var out = ""
  @add_json(edit out)
  out
}

pub spec fn key_bytes(value: Value) -> [u8] {
  match value {
    :null => [0]
    :bool(flag) => [if flag { 2 } else { 1 }]
    :int(number) => [3] + int_bytes(number)
    :text(text) => [4] + text_bytes(text.bytes)
  }
}

spec fn int_bytes(number: Int) -> [u8] { big_endian_bytes(max(number + (1 << 63), 0), 8) }

spec fn text_bytes(text: [u8]) -> [u8] { text.map(byte => byte +% 1) + [0] }

// Appends the value to a key. Keys sort as their values do, and no value's bytes are the start of
// another's, so a key of several values sorts by the first, then by the second, and so on.
pub fn Value.add_key(self, edit key: List<u8>) {
  claim key == old key + key_bytes(self)

  match self {
    :null => key.push(0)
    :bool(flag) => key.push(if flag { 2 } else { 1 })
    :int(number) => {
      key.push(3)
      key.put_be64(u64.wrap(number) ^ (1 << 63))
    }
    :text(text) => {
      // UTF-8 never has the byte 255, so adding 1 to each byte frees 0 to mark the end.
      key.push(4)
      for byte in text.bytes { key.push(byte + 1) }
      key.push(0)
    }
  }
}

pub fn Value.key(self) -> List<u8> {
  var key = List<u8>()
  @add_key(edit key)
  key
}

// Returns a bound that's above every key whose first values are those of `prefix`, and below every
// later key.
pub fn key_after(prefix: [u8]) -> List<u8> { concat([prefix, [255]]) }
