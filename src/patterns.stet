// How an application names a leftover after the file that it's saving, as in
// `.{name}.{random}.tmp`.

// The characters that a placeholder other than `{name}` stands for.
type Alphabet = random | number

spec fn Alphabet.includes(self, byte: u8) -> Bool {
  byte is '0'..='9' or (self is :random and byte is 'a'..='z' | 'A'..='Z' | '_')
}

fn Alphabet.has(self, byte: u8) -> Bool {
  claim result == @includes(byte)

  match self {
    :random => byte.is_letter() or byte.is_digit() or byte == '_'
    :number => byte.is_digit()
  }
}

type FixedText = List<u8> where it.size > 0

// A run with no length is one character or more.
type Piece = literal(FixedText) | run(Alphabet, length: Int?)

// What follows `{name}` is matched from the end of a file's name, so it's kept backward.
pub type Pattern { before: List<Piece>, after_reversed: List<Piece> }
  claim @before.size + @after_reversed.size > 0

pub table BadPattern  | message: Str {
  not_one_name        | `a pattern needs {name} exactly once`
  no_fixed_text       | "a pattern needs some fixed text, or it would match ordinary files"
  has_slash           | "a pattern is a name in the file's own folder, so it can't have a slash"
  unknown_placeholder | `the placeholders are {name}, {random}, {number}, {random:N} and {number:N}`
}

pub fn Pattern.parse(text: Str) -> Pattern {
  if text.has('/') { fail BadPattern.has_slash }
  (head, some(tail)) = text.cut_text(`{name}`) else fail BadPattern.not_one_name
  if tail.contains(`{name}`) { fail BadPattern.not_one_name }

  before = parse_pieces(head)
  after = parse_pieces(tail)
  if not (before + after).any(piece => piece is :literal(_)) { fail BadPattern.no_fixed_text }
  Pattern { before, after_reversed: after.reversed().map(piece => piece.reversed()) }
}

fn parse_pieces(text: Str) -> List<Piece> {
  var pieces = List<Piece>(), rest = text
  loop {
    (literal, opened) = rest.cut('{')
    if literal.has('}') { fail BadPattern.unknown_placeholder }
    if not literal.is_empty() { pieces.push(:literal(copy literal.bytes)) }
    inside = opened else return pieces
    (placeholder, some(following)) = inside.cut('}') else fail BadPattern.unknown_placeholder
    pieces.push(parse_run(placeholder) else fail BadPattern.unknown_placeholder)
    rest = following
  }
}

fn parse_run(placeholder: Str) -> Piece? {
  (word, digits) = placeholder.cut(':')
  alphabet = try Alphabet.from_name(word)
  length = try (digits else return :run(alphabet, none)).to_int()
  if length > 0 { :run(alphabet, length) } else { none }
}

fn Piece.reversed(self) -> Piece {
  if self is :literal(bytes) { :literal(bytes.reversed()) } else { self }
}

// Returns the one file name that has `name` in place of `{name}`, or none if there are many.
pub fn Pattern.only_spelling(self, name: Str) -> Text? {
  before = try fixed_text(@before)
  after = (try fixed_text(@after_reversed)).reversed()
  concat([before, name, after]).into_text() else panic("a pattern is made of text")
}

fn fixed_text(pieces: [Piece]) -> List<u8>? {
  var text = List<u8>()
  for piece in pieces {
    :literal(bytes) = piece else return none
    text.extend(bytes)
  }

  text
}

// Whether the pattern spells `file_name`, with `name` in place of `{name}`.
pub spec fn Pattern.fits(self, file_name: [u8], name: [u8]) -> Bool {
  opaque

  // So no file is its own leftover.
  claim if result { name.size < file_name.size }

  any start in 0..file_name.size {
    end = start + name.size
    start < end <= file_name.size
      and file_name[start..end] == name
      and spells(@before, file_name, start)
      and spells(@after_reversed, file_name.reversed(), file_name.size - end)
  }
}

// Whether the pieces, one after another, spell the bytes up to `end`.
spec fn spells(pieces: [Piece], bytes: [u8], end: Int) -> Bool {
  claim if result { 0 <= end <= bytes.size and (end > 0 or pieces.is_empty()) }

  piece = pieces.last() else return end == 0
  any at in 0..end {
    spells(pieces[..pieces.size - 1], bytes, at) and piece.spans(bytes, at, end)
  }
}

spec fn Piece.spans(self, bytes: [u8], at: Int, end: Int) -> Bool {
  0 <= at < end <= bytes.size and match self {
    :literal(text) => end == at + text.size and appears_at(bytes, text, at)
    :run(alphabet, length) => (length is none or (length is some(count) and count == end - at))
      and every i in at..end { alphabet.includes(bytes[i]) }
  }
}

// Returns everything that `{name}` could stand for in this file's name.
pub fn Pattern.names_in(self, file_name: Str) -> List<Text> {
  claim every name in result { @fits(file_name, name) }
  claim every name: Text {
    if @fits(file_name, name) { result.has(name) }
  }

  var names = List<Text>()
  starts = match_lengths(@before, file_name.bytes)
  if starts.is_empty() { return names }

  suffix_lengths = match_lengths(@after_reversed, file_name.bytes.reversed())
  for done, suffix_length in suffix_lengths {
    end = file_name.size - suffix_length
    for tried, start in starts {
      invariant every length in suffix_lengths[..done] {
        has_each_cut(names, file_name, starts, file_name.size - length)
      }

      invariant has_each_cut(names, file_name, starts[..tried], end)

      if start < end { names.push(file_name[start..end]) }
    }
  }

  names
}

spec fn has_each_cut(names: [Text], bytes: [u8], starts: [Int], end: Int) -> Bool {
  every start in starts {
    if 0 <= start < end <= bytes.size {
      any name in names { name.bytes == bytes[start..end] }
    }
  }
}

// Returns the length of each beginning of `bytes` that the pieces match.
fn match_lengths(pieces: [Piece], bytes: [u8]) -> List<Int> {
  claim every length: Int { result.has(length) == spells(pieces, bytes, length) }

  var lengths: List<Int> = [0]
  for piece in pieces { lengths = piece.ends(bytes, lengths) }

  lengths
}

// Returns each place where the piece can end, if it begins at one of `starts`.
fn Piece.ends(self, bytes: [u8], starts: [Int]) -> List<Int> {
  proved require every at in starts { 0 <= at <= bytes.size }
  claim every end: Int {
    result.has(end) == any at in starts { @spans(bytes, at, end) }
  }

  var ends = List<Int>()
  for done, at in starts {
    invariant every end: Int {
      ends.has(end) == any i in 0..done { @spans(bytes, starts[i], end) }
    }

    match self {
      :literal(text) => if bytes[at..].starts_with(text) { ends.push(at + text.size) }
      :run(alphabet, length) => for last in at..bytes.size {
        invariant every end: Int {
          ends.has(end)
            == ((end <= last and @spans(bytes, at, end))
              or any i in 0..done { @spans(bytes, starts[i], end) })
        }

        if not alphabet.has(bytes[last]) { break }
        if length is none or length == last + 1 - at { ends.push(last + 1) }
      }
    }
  }

  ends.sort()
  ends.dedup()
  ends
}
