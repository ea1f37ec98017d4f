// The tokens that schemas and requests share.
import scan { Scanner }

// Deeper input is refused, since it could overflow the stack.
pub const max_nesting = 500

const name_bytes = ascii_set_where(c => c is 'a'..='z' | 'A'..='Z' | '0'..='9' | '_')

pub fn scanner(text: Str) -> Scanner { scan.new(text, scan.Comments { line: "#" }) }

// A name, and where it is, for errors that are only found later.
pub data Name { text: Text, offset: Size }

pub fn read_name(edit input: Scanner, what: Str) -> Name {
  offset = next_offset(edit input)
  text = input.eat_word(name_bytes)
  if text.is_empty() or text[0].is_digit() { fail input.error_at(offset, "expected {what}") }
  Name { text, offset }
}

pub fn eat_keyword(edit input: Scanner, keyword: Str) -> Bool {
  input.eat_keyword(keyword, name_bytes)
}

// Returns where the next token starts.
pub fn next_offset(edit input: Scanner) -> Size {
  _ = input.skip_to_token()
  input.offset()
}

// Returns none unless a 64-bit integer comes next.
pub fn eat_int(edit input: Scanner) -> Int? {
  start = next_offset(edit input)
  _ = input.eat("-")
  input.skip_while(name_bytes)
  input.text_since(start).to_int()
}
