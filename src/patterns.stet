// How an application names a leftover after the file that it's saving, as in
// `.{name}.{random}.tmp`.

// The characters that a placeholder other than `{name}` stands for.
type Alphabet = random | number

fn Alphabet.has(self, byte: u8) -> Bool {
  match self {
    :random => byte.is_letter() or byte.is_digit() or byte == '_'
    :number => byte.is_digit()
  }
}

// A run with no length is one character or more.
type Piece = literal(List<u8>) | run(Alphabet, length: Int?)

// What follows `{name}` is matched from the end of a file's name, so it's kept backward.
pub type Pattern { before: List<Piece>, after_reversed: List<Piece> }

pub table BadPattern  | message: Str {
  not_one_name        | `a pattern needs {name} exactly once`
  no_fixed_text       | "a pattern needs some fixed text, or it would match ordinary files"
  has_slash           | "a pattern is a name in the file's own folder, so it can't have a slash"
  unknown_placeholder | `the placeholders are {name}, {random}, {number}, {random:N} and {number:N}`
}

pub fn Pattern.parse(text: Str) -> Pattern {
  if text.has('/') { fail BadPattern.has_slash }
  (head, some(tail)) = text.cut_text(`{name}`) else fail BadPattern.not_one_name
  if tail.contains(`{name}`) { fail BadPattern.not_one_name }

  before = parse_pieces(head)
  after = parse_pieces(tail)
  if not (before + after).any(piece => piece is :literal(_)) { fail BadPattern.no_fixed_text }
  Pattern { before, after_reversed: after.reversed().map(piece => piece.reversed()) }
}

fn parse_pieces(text: Str) -> List<Piece> {
  var pieces = List<Piece>(), rest = text
  loop {
    (literal, opened) = rest.cut('{')
    if literal.has('}') { fail BadPattern.unknown_placeholder }
    if not literal.is_empty() { pieces.push(:literal(copy literal.bytes)) }
    inside = opened else return pieces
    (placeholder, some(following)) = inside.cut('}') else fail BadPattern.unknown_placeholder
    pieces.push(parse_run(placeholder) else fail BadPattern.unknown_placeholder)
    rest = following
  }
}

fn parse_run(placeholder: Str) -> Piece? {
  (word, digits) = placeholder.cut(':')
  alphabet = try Alphabet.from_name(word)
  length = try (digits else return :run(alphabet, none)).to_int()
  if length > 0 { :run(alphabet, length) } else { none }
}

fn Piece.reversed(self) -> Piece {
  if self is :literal(bytes) { :literal(bytes.reversed()) } else { self }
}

// Returns everything that `{name}` could stand for in this file's name.
pub fn Pattern.names_in(self, file_name: Str) -> List<Text> {
  var names = List<Text>()
  starts = match_lengths(@before, file_name.bytes)
  if starts.is_empty() { return names }

  for suffix_length in match_lengths(@after_reversed, file_name.bytes.reversed()) {
    end = file_name.size - suffix_length
    for start in starts {
      if start < end { names.push(file_name[start..end]) }
    }
  }

  names
}

// Returns the length of each beginning of `bytes` that the pieces match.
fn match_lengths(pieces: [Piece], bytes: [u8]) -> List<Int> {
  var lengths: List<Int> = [0]
  for piece in pieces {
    var longer = List<Int>()
    for at in lengths {
      match piece {
        :literal(text) => if bytes[at..].starts_with(text) { longer.push(at + text.size) }
        :run(alphabet, length) => for end in at..bytes.size {
          if not alphabet.has(bytes[end]) { break }
          if length is none or length == end + 1 - at { longer.push(end + 1) }
        }
      }
    }

    longer.sort()
    longer.dedup()
    lengths = longer
  }

  lengths
}
