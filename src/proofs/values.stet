// Why keys sort as their values do.
part of values

// The two differ at some byte, and it's lower in `low`, so nothing that's appended can matter.
pub spec fn branches_below(low: [u8], high: [u8]) -> Bool {
  if low.is_empty() or high.is_empty() { return false }
  low[0] < high[0] or (low[0] == high[0] and branches_below(low[1..], high[1..]))
}

pub proof fn sort_bytes_follow_values(first: Value, second: Value) {
  claim if precedes(first, second) { branches_below(sort_bytes(first), sort_bytes(second)) }

  if first is not :bool(_) and second is not :bool(_) { keys_sort_as_values(first, second) }
}

// A wide number's key may start with that of true, but no tree has one.
pub proof fn keys_sort_as_values(first: Value, second: Value) {
  claim if precedes(first, second) and (first, second) is not (:bool(true), :wide(_)) {
    branches_below(key_bytes(first), key_bytes(second))
  }

  if not precedes(first, second) { return }
  if (first, second) is (:int(a), :int(b)) {
    big_endian_order(int_bytes(a), int_bytes(b))
    equal_sizes_branch(int_bytes(a), int_bytes(b))
  } else if (first, second) is (:text(a), :text(b)) {
    // Adding 1 to each byte keeps the order, as it wraps in neither text.
    utf8_has_no_255(a.bytes)
    utf8_has_no_255(b.bytes)  // likewise
    texts_branch(a.bytes, b.bytes)
  } else if (first, second) is (:wide(_), :wide(_)) {
    wide_numbers_branch(number_of(first), number_of(second))
  }
}

proof fn wide_numbers_branch(low: Int, high: Int) {
  require low < high
  claim branches_below(wide_bytes(low), wide_bytes(high))

  if low >= 0 {
    magnitudes_branch(low, high)
  } else if high < 0 {
    // Below zero, the greater magnitude comes first.
    magnitudes_branch(-high, -low)
    inverting_swaps(magnitude_bytes(-high), magnitude_bytes(-low))
  }
}

proof fn magnitudes_branch(low: Int, high: Int) {
  require 0 <= low < high
  claim branches_below(magnitude_bytes(low), magnitude_bytes(high))

  (a, b) = (digits_of(low), digits_of(high))
  digits_grow(low, high)
  ones = repeated_byte(1, a.size)
  if a.size == b.size {
    big_endian_order(a, b)
    equal_sizes_branch(a, b)
  } else {
    rest = repeated_byte(1, b.size - a.size) + [0] + b
    prefix_keeps_branch(ones, [0] + a, rest)
  }
}

proof fn digits_grow(low: Int, high: Int) {
  require 0 <= low <= high
  decreases low
  claim digits_of(low).size <= digits_of(high).size

  if low > 0 { digits_grow(low / 256, high / 256) }
}

proof fn digits_are_unique(digits: [u8]) {
  require digits.is_empty() or digits[0] != 0
  claim digits_of(big_endian(digits)) == digits

  if not digits.is_empty() { digits_are_unique(digits[..digits.size - 1]) }
}

proof fn prefix_keeps_branch(prefix: [u8], low: [u8], high: [u8]) {
  require branches_below(low, high)
  claim branches_below(prefix + low, prefix + high)

  if not prefix.is_empty() { prefix_keeps_branch(prefix[1..], low, high) }
}

pub proof fn inverting_swaps(low: [u8], high: [u8]) {
  require branches_below(low, high)
  claim branches_below(inverted(high), inverted(low))

  if low[0] == high[0] { inverting_swaps(low[1..], high[1..]) }
}

proof fn utf8_has_no_255(text: [u8]) {
  require is_utf8(text)
  claim every byte in text { byte < 255 }
}

proof fn equal_sizes_branch(low: [u8], high: [u8]) {
  require low.size == high.size, low < high
  claim branches_below(low, high)

  if low[0] == high[0] { equal_sizes_branch(low[1..], high[1..]) }
}

proof fn texts_branch(low: [u8], high: [u8]) {
  require low < high, every byte in low { byte < 255 }, every byte in high { byte < 255 }
  claim branches_below(text_bytes(low), text_bytes(high))

  if not low.is_empty() and low[0] == high[0] { texts_branch(low[1..], high[1..]) }
}

pub proof fn only_equals_tie(first: Value, second: Value) {
  claim first == second or precedes(first, second) or precedes(second, first)

  if (first, second) is (:wide(a), :wide(b)) { a.value.equals_by_value(b.value) }
}
