// The values that a table holds, and how they're spelled in a tree's keys.
import json

pub type Kind = int | text | bool

pub type Value = null | bool(Bool) | int(Int) | text(Text)

// A row has one value for each of its table's columns.
pub type Row = List<Value>

// Returns none for null, which belongs to no kind.
pub fn Value.kind(self) -> Kind? {
  match self {
    :null => none
    :bool(_) => Kind.bool
    :int(_) => Kind.int
    :text(_) => Kind.text
  }
}

// Orders values of one kind. Null comes before all others, and texts go by their code points.
pub fn Value.is_before(self, other: Value) -> Bool {
  match (self, other) {
    (:bool(a), :bool(b)) => a < b
    (:int(a), :int(b)) => a < b
    (:text(a), :text(b)) => a < b
    else => self is :null and other is not :null
  }
}

pub fn Value.add_json(self, edit out: Text) {
  match self {
    :null => out.add("null")
    :bool(flag) => out.add("{flag}")
    :int(number) => out.add_int(number)
    :text(text) => json.quote_into(edit out, text)
  }
}

pub fn Value.json(self) -> Text {
  var out = ""
  @add_json(edit out)
  out
}

// Appends the value to a key. Keys sort as their values do, and no value's bytes are the start of
// another's, so a key of several values sorts by the first, then by the second, and so on.
pub fn Value.add_key(self, edit key: List<u8>) {
  match self {
    :null => key.push(0)
    :bool(flag) => key.push(if flag { 2 } else { 1 })
    :int(number) => {
      key.push(3)
      key.put_be64(u64.wrap(number) ^ (1 << 63))
    }
    :text(text) => {
      // UTF-8 never has the byte 255, so adding 1 to each byte frees 0 to mark the end.
      key.push(4)
      for byte in text.bytes { key.push(byte + 1) }
      key.push(0)
    }
  }
}

pub fn Value.key(self) -> List<u8> {
  var key = List<u8>()
  @add_key(edit key)
  key
}

// Returns a bound that's above every key whose first values are those of `prefix`, and below every
// later key.
pub fn key_after(prefix: [u8]) -> List<u8> { concat([prefix, [255]]) }
