// Says of each of the recognizer's states what the grammar still needs, so that the two can be
// compared a byte at a time.
part of json_syntax

// Whether the text from `at` on is what the grammar still needs, after the bytes that were added.
pub spec fn Recognizer.accepts(self, text: [u8], at: Int) -> Bool {
  completes(@state, @closers, @is_in_key, text, at)
}

spec fn completes(state: State, closers: [u8], is_in_key: Bool, text: [u8], at: Int) -> Bool {
  closes(closers, text, open_part_end(state, is_in_key, text, at))
}

// Whether a value that ends at `end` is followed by the rest of each open array or object.
spec fn closes(closers: [u8], text: [u8], end: Int?) -> Bool {
  decreases closers.size

  at = end else return false
  closer = closers.last() else return spaces_end(text, at) == text.size
  outer = closers[..closers.size - 1]
  match closer {
    ']' => closes(outer, text, grammar.more_items_end(text, at))
    '}' => closes(outer, text, grammar.more_members_end(text, at))
    else => false
  }
}

// Where the innermost value or member that's being read will end.
spec fn open_part_end(state: State, is_in_key: Bool, text: [u8], at: Int) -> Int? {
  is_closing = byte_at(text, spaces_end(text, at)) is ']' | '}'
  match state {
    :value => grammar.value_end(text, at)
    :value_or_close => if is_closing { at } else { grammar.value_end(text, at) }
    :key => grammar.member_end(text, at)
    :key_or_close => if is_closing { at } else { grammar.member_end(text, at) }
    :colon => after_key_end(text, at)
    :after_value => at
    :string => after_string_end(is_in_key, text, at)
    :escape => after_string_end(is_in_key, text, try grammar.escape_end(text, at))
    :hex_digits(left) if left < 1 => none
    :hex_digits(left) =>
      after_string_end(is_in_key, text, try grammar.hex_digits_end(text, at, left))
    :word(word, matched) if not (0 <= matched < spelling(word).size) => none
    :word(word, matched) => grammar.word_end(text, at, spelling(word).bytes[matched..])
    :number(part) => number_end(part, text, at)
    :invalid => none
  }
}

spec fn after_string_end(is_in_key: Bool, text: [u8], at: Int) -> Int? {
  end = try grammar.string_end(text, at)
  if is_in_key { after_key_end(text, end) } else { end }
}

spec fn after_key_end(text: [u8], at: Int) -> Int? {
  colon = spaces_end(text, at)
  if byte_at(text, colon) == ':' { grammar.value_end(text, colon + 1) } else { none }
}

spec fn number_end(part: NumberPart, text: [u8], at: Int) -> Int? {
  match part {
    :minus => grammar.digits_of_number_end(text, at)
    :zero => grammar.fraction_end(text, at)
    :whole => grammar.fraction_end(text, grammar.more_digits_end(text, at))
    :point => grammar.exponent_end(text, try grammar.digits_end(text, at))
    :fraction => grammar.exponent_end(text, grammar.more_digits_end(text, at))
    :e => {
      sign_size = if byte_at(text, at) is '+' | '-' { 1 } else { 0 }
      grammar.number_stop(text, try grammar.digits_end(text, at + sign_size))
    }
    :exponent_sign => grammar.number_stop(text, try grammar.digits_end(text, at))
    :exponent => grammar.number_stop(text, grammar.more_digits_end(text, at))
  }
}
