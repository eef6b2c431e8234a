// What one whole JSON document is, after the grammar in RFC 8259. Only claims use this.
//
// Each function is given where a part of the document begins, and returns where that part ends, or
// none if it's malformed or cut short.

part proofs/json_grammar

// A value, with only spaces around it.
pub spec fn is_document(text: [u8]) -> Bool {
  value_end(text, 0) is some(end) and spaces_end(text, end) == text.size
}

// However a document is cut short, what's left isn't one, unless all that it lost is spaces.
pub proof fn no_fragment_is_a_document(fragment: [u8], text: [u8]) {
  require fragment.is_prefix_of(text), is_document(fragment), is_document(text)
  claim every at in fragment.size..text.size { text[at] is ' ' | '\t' | '\n' | '\r' }

  same_value(fragment, text, 0)
}

// This is 0 outside the text, which no rule accepts.
pub spec fn byte_at(text: [u8], at: Int) -> u8 {
  if 0 <= at < text.size { text[at] } else { 0 }
}

pub spec fn spaces_end(text: [u8], at: Int) -> Int {
  decreases text.size - at
  claim result >= at, result <= max(at, text.size)

  if byte_at(text, at) is ' ' | '\t' | '\n' | '\r' { spaces_end(text, at + 1) } else { at }
}

pub spec fn value_end(text: [u8], start: Int) -> Int? {
  decreases (text.size - start, 0)
  claim if result is some(end) { start < end <= text.size }

  at = spaces_end(text, start)
  match byte_at(text, at) {
    '[' => array_end(text, at + 1)
    '{' => object_end(text, at + 1)
    '"' => string_end(text, at + 1)
    't' => word_end(text, at, "true")
    'f' => word_end(text, at, "false")
    'n' => word_end(text, at, "null")
    '-' => digits_of_number_end(text, at + 1)
    else => digits_of_number_end(text, at)
  }
}

// After the opening bracket.
pub spec fn array_end(text: [u8], start: Int) -> Int? {
  decreases (text.size - start, 2)
  claim if result is some(end) { start < end <= text.size }

  at = spaces_end(text, start)
  if byte_at(text, at) == ']' { return at + 1 }
  more_items_end(text, try value_end(text, start))
}

// After an item.
pub spec fn more_items_end(text: [u8], start: Int) -> Int? {
  decreases (text.size - start, 0)
  claim if result is some(end) { start < end <= text.size }

  at = spaces_end(text, start)
  match byte_at(text, at) {
    ']' => at + 1
    ',' => more_items_end(text, try value_end(text, at + 1))
    else => none
  }
}

// After the opening brace.
pub spec fn object_end(text: [u8], start: Int) -> Int? {
  decreases (text.size - start, 2)
  claim if result is some(end) { start < end <= text.size }

  at = spaces_end(text, start)
  if byte_at(text, at) == '}' { return at + 1 }
  more_members_end(text, try member_end(text, start))
}

// After a member.
pub spec fn more_members_end(text: [u8], start: Int) -> Int? {
  decreases (text.size - start, 0)
  claim if result is some(end) { start < end <= text.size }

  at = spaces_end(text, start)
  match byte_at(text, at) {
    '}' => at + 1
    ',' => more_members_end(text, try member_end(text, at + 1))
    else => none
  }
}

pub spec fn member_end(text: [u8], start: Int) -> Int? {
  decreases (text.size - start, 0)
  claim if result is some(end) { start < end <= text.size }

  quote = spaces_end(text, start)
  if byte_at(text, quote) != '"' { return none }
  colon = spaces_end(text, try string_end(text, quote + 1))
  if byte_at(text, colon) != ':' { return none }
  value_end(text, colon + 1)
}

// After the opening quote. The bytes above 127 needn't be UTF-8.
pub spec fn string_end(text: [u8], at: Int) -> Int? {
  decreases text.size - at
  claim if result is some(end) { at < end <= text.size }

  byte = byte_at(text, at)
  if byte < ' ' { return none }
  if byte == '"' { return at + 1 }
  string_end(text, if byte == '\\' { try escape_end(text, at + 1) } else { at + 1 })
}

// After the backslash.
pub spec fn escape_end(text: [u8], at: Int) -> Int? {
  match byte_at(text, at) {
    '"' | '\\' | '/' | 'b' | 'f' | 'n' | 'r' | 't' => at + 1
    'u' => hex_digits_end(text, at + 1, 4)
    else => none
  }
}

pub spec fn hex_digits_end(text: [u8], at: Int, count: Int) -> Int? {
  claim if result is some(end) { at <= end }

  if count <= 0 { return at }
  if byte_at(text, at) is not '0'..='9' | 'a'..='f' | 'A'..='F' { return none }
  hex_digits_end(text, at + 1, count - 1)
}

pub spec fn word_end(text: [u8], at: Int, word: [u8]) -> Int? {
  if appears_at(text, word, at) { at + word.size } else { none }
}

// After any minus sign.
pub spec fn digits_of_number_end(text: [u8], at: Int) -> Int? {
  claim if result is some(end) { at < end < text.size }

  fraction_end(text, if byte_at(text, at) == '0' { at + 1 } else { try digits_end(text, at) })
}

// The fraction may be left out, and so may the exponent.
pub spec fn fraction_end(text: [u8], at: Int) -> Int? {
  exponent_end(text, if byte_at(text, at) == '.' { try digits_end(text, at + 1) } else { at })
}

pub spec fn exponent_end(text: [u8], at: Int) -> Int? {
  if byte_at(text, at) is not 'e' | 'E' { return number_stop(text, at) }
  sign_size = if byte_at(text, at + 1) is '+' | '-' { 1 } else { 0 }
  number_stop(text, try digits_end(text, at + 1 + sign_size))
}

// Unlike in the RFC, something has to follow a number, since it may have been cut short.
pub spec fn number_stop(text: [u8], at: Int) -> Int? {
  if at < text.size { at } else { none }
}

// One digit or more.
pub spec fn digits_end(text: [u8], at: Int) -> Int? {
  if byte_at(text, at) is '0'..='9' { more_digits_end(text, at + 1) } else { none }
}

pub spec fn more_digits_end(text: [u8], at: Int) -> Int {
  decreases text.size - at
  claim result >= at

  if byte_at(text, at) is '0'..='9' { more_digits_end(text, at + 1) } else { at }
}
