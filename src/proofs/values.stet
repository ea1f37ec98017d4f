// Why keys sort as their values do.
part of values

// The two differ at some byte, and it's lower in `low`, so nothing that's appended can matter.
pub spec fn branches_below(low: [u8], high: [u8]) -> Bool {
  if low.is_empty() or high.is_empty() { return false }
  low[0] < high[0] or (low[0] == high[0] and branches_below(low[1..], high[1..]))
}

pub proof fn keys_sort_as_values(first: Value, second: Value) {
  claim if precedes(first, second) { branches_below(key_bytes(first), key_bytes(second)) }

  if not precedes(first, second) { return }
  if (first, second) is (:int(a), :int(b)) {
    big_endian_order(int_bytes(a), int_bytes(b))
    equal_sizes_branch(int_bytes(a), int_bytes(b))
  } else if (first, second) is (:text(a), :text(b)) {
    // Adding 1 to each byte keeps the order, as it wraps in neither text.
    utf8_has_no_255(a.bytes)
    utf8_has_no_255(b.bytes)  // likewise
    texts_branch(a.bytes, b.bytes)
  }
}

proof fn utf8_has_no_255(text: [u8]) {
  require is_utf8(text)
  claim every byte in text { byte < 255 }
}

proof fn equal_sizes_branch(low: [u8], high: [u8]) {
  require low.size == high.size, low < high
  claim branches_below(low, high)

  if low[0] == high[0] { equal_sizes_branch(low[1..], high[1..]) }
}

proof fn texts_branch(low: [u8], high: [u8]) {
  require low < high, every byte in low { byte < 255 }, every byte in high { byte < 255 }
  claim branches_below(text_bytes(low), text_bytes(high))

  if not low.is_empty() and low[0] == high[0] { texts_branch(low[1..], high[1..]) }
}
