// A part of a document that ends within a fragment is read the same way in the whole text.
part of json_grammar

proof fn same_spaces(fragment: [u8], text: [u8], at: Int) {
  require fragment.is_prefix_of(text)
  claim if spaces_end(fragment, at) < fragment.size {
    spaces_end(text, at) == spaces_end(fragment, at)
  }
}

proof fn same_digits(fragment: [u8], text: [u8], at: Int) {
  about more_digits_end(fragment, at), more_digits_end(text, at)

  require fragment.is_prefix_of(text)

  claim if more_digits_end(fragment, at) < fragment.size {
    more_digits_end(text, at) == more_digits_end(fragment, at)
  }
}

proof fn same_number(fragment: [u8], text: [u8], at: Int) {
  require fragment.is_prefix_of(text)
  claim if digits_of_number_end(fragment, at) is some(end) { digits_of_number_end(text, at) == end }
}

proof fn same_string(fragment: [u8], text: [u8], at: Int) {
  require fragment.is_prefix_of(text)
  decreases fragment.size - at
  claim if string_end(fragment, at) is some(end) { string_end(text, at) == end }

  if string_end(fragment, at) is none { return }
  same_string(fragment, text, at + 1)
  if escape_end(fragment, at + 1) is some(end) { same_string(fragment, text, end) }
}

proof fn same_value(fragment: [u8], text: [u8], start: Int) {
  require fragment.is_prefix_of(text)
  decreases (fragment.size - start, 0)
  claim if value_end(fragment, start) is some(end) { value_end(text, start) == end }

  if value_end(fragment, start) is none { return }
  at = spaces_end(fragment, start)
  same_spaces(fragment, text, start)
  same_string(fragment, text, at + 1)
  same_number(fragment, text, at)
  if at >= fragment.size { return }
  same_value(fragment, text, at + 1)

  // The prover can do without this, but it shows a reader the case of an object's member.
  same_member(fragment, text, at + 1)
  if value_end(fragment, at + 1) is some(end) { same_rest(fragment, text, end) }
  if member_end(fragment, at + 1) is some(end) { same_rest(fragment, text, end) }
}

proof fn same_member(fragment: [u8], text: [u8], start: Int) {
  require fragment.is_prefix_of(text)
  decreases (fragment.size - start, 0)
  claim if member_end(fragment, start) is some(end) { member_end(text, start) == end }

  quote = spaces_end(fragment, start)
  same_spaces(fragment, text, start)
  same_string(fragment, text, quote + 1)
  if string_end(fragment, quote + 1) is some(key_end) {
    if member_end(fragment, start) is not none {
      same_value(fragment, text, spaces_end(fragment, key_end) + 1)
    }
  }
}

proof fn same_rest(fragment: [u8], text: [u8], start: Int) {
  require fragment.is_prefix_of(text)
  decreases (fragment.size - start, 0)
  claim if more_items_end(fragment, start) is some(end) { more_items_end(text, start) == end }
  claim if more_members_end(fragment, start) is some(end) { more_members_end(text, start) == end }

  at = spaces_end(fragment, start)
  same_spaces(fragment, text, start)
  if byte_at(fragment, at) != ',' { return }
  same_value(fragment, text, at + 1)
  if value_end(fragment, at + 1) is some(end) { same_rest(fragment, text, end) }
  if member_end(fragment, at + 1) is some(end) { same_rest(fragment, text, end) }
}
