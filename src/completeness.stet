// Recognizes a complete file by its contents.
import io
import ./comparing { has_contents }
import ./json_grammar { is_document }
import ./json_syntax { Recognizer }

part proofs/completeness

pub type Condition =
  | begins_with(List<u8>)
  | ends_with(List<u8>)
  | near_end(marker: List<u8>, window: Size)
  | min_size(Size)
  | json
  | zip

// `wording` is the condition as the user wrote it, for explanations.
pub data Check { condition: Condition, wording: Text }

// Returns the first check that the file fails, or none if the file is complete.
pub fn first_failed(file: io.File, checks: [Check]) -> Check? {
  claim never uses files except [files.read]
  claim every contents: List<u8> {
    if succeeds and io.holds(file.name, contents) {
      (result is none) == is_complete(checks, contents)
    }
  }

  for check in checks {
    if not meets(file, check.condition) { return check }
  }

  none
}

pub spec fn is_complete_file(folder: io.Folder, name: Str, checks: [Check]) -> Bool {
  every contents: List<u8> {
    if has_contents(folder, name, contents) { is_complete(checks, contents) }
  }
}

pub spec fn is_incomplete_file(folder: io.Folder, name: Str, checks: [Check]) -> Bool {
  every contents: List<u8> {
    if has_contents(folder, name, contents) { not is_complete(checks, contents) }
  }
}

pub spec fn is_complete(checks: [Check], contents: [u8]) -> Bool {
  every check in checks { is_met(check.condition, contents) }
}

spec fn is_met(condition: Condition, contents: [u8]) -> Bool {
  match condition {
    :begins_with(marker) => contents.starts_with(marker)
    :ends_with(marker) => contents.ends_with(marker)
    :near_end(marker, window) => contents[max(contents.size - window, 0)..].contains(marker)
    :min_size(size) => contents.size >= size
    :json => is_document(without_mark(contents))
    :zip => any comment_size in 0..=65_535 { has_zip_end(contents, comment_size) }
  }
}

spec fn text_size(condition: Condition) -> Int {
  match condition {
    :begins_with(marker) | :ends_with(marker) | :near_end(marker, _) => marker.size
    :min_size(_) | :json | :zip => 0
  }
}

fn meets(file: io.File, condition: Condition) -> Bool {
  claim never uses files except [files.read]
  claim every contents: List<u8> {
    if succeeds and io.holds(file.name, contents) { result == is_met(condition, contents) }
  }

  // What's read at once doesn't grow with the file, or with a number in the rules.
  claim never uses files except [io.File.size, io.File.read_exact]
  claim before io.File.read_exact(_, _, size) { size <= 128 * 1024 + text_size(condition) }

  match condition {
    :begins_with(marker) => file.read_exact(0, marker.size) == marker
    :ends_with(marker) => last_bytes(file, marker.size) == marker
    :near_end(marker, window) => has_near_end(file, marker, window)
    :min_size(size) => file.size() >= size
    :json => is_whole_json(file)
    :zip => is_whole_zip(file)
  }
}

// Returns all of a file that's shorter than `count`.
fn last_bytes(file: io.File, count: Size) -> List<u8> {
  size = file.size()
  start = max(size - count, 0)
  file.read_exact(start, size - start) else fail file.error(:changed)
}

const chunk_size = 64 * 1024

// Each read runs on past its chunk by the marker's size, so a marker can't fall between two.
fn has_near_end(file: io.File, marker: [u8], window: Size) -> Bool {
  claim never uses files except [files.read]
  claim every contents: List<u8> {
    if succeeds and io.holds(file.name, contents) {
      result == contents[max(contents.size - window, 0)..].contains(marker)
    }
  }

  size = file.size()
  start = max(size - window, 0)
  var at = start
  loop {
    invariant start <= at <= size
    invariant every contents: List<u8> {
      if io.holds(file.name, contents) {
        contents[start..].contains(marker) == contents[at..].contains(marker)
      }
    }

    count = min(size - at, chunk_size + marker.size)
    bytes = file.read_exact(at, count) else fail file.error(:changed)
    prove every contents: List<u8> {
      if io.holds(file.name, contents) and at + count < size {
        contents[at..].contains(marker)
          == (bytes.contains(marker) or contents[at + chunk_size..].contains(marker))
      }
    } by {
      overlap_misses_nothing(contents[at..], marker, chunk_size)
    }

    if bytes.contains(marker) { return true }
    if at + count == size { return false }
    at += chunk_size
  }
}

const byte_order_mark = "\u{FEFF}"

spec fn without_mark(contents: [u8]) -> [u8] {
  if contents.starts_with(byte_order_mark) { contents[byte_order_mark.size..] } else { contents }
}

fn is_whole_json(file: io.File) -> Bool {
  claim never uses files except [files.read]
  claim every contents: List<u8> {
    if succeeds and io.holds(file.name, contents) { result == is_document(without_mark(contents)) }
  }

  size = file.size()
  has_mark = file.read_exact(0, byte_order_mark.size) == byte_order_mark.bytes
  start = if has_mark { byte_order_mark.size } else { 0 }
  var recognizer = Recognizer.new(), at = start
  while at < size {
    invariant start <= at
    invariant every contents: List<u8> {
      if io.holds(file.name, contents) {
        at <= size
          and recognizer.accepts(contents[start..], at - start) == is_document(contents[start..])
      }
    }

    chunk = file.read_exact(at, min(size - at, chunk_size)) else fail file.error(:changed)
    recognizer.add(chunk)
    at += chunk.size
  }

  recognizer.is_whole()
}

// An archive ends with a record and then a comment, whose size is in the record's last two bytes.
const zip_signature = "PK\u{5}\u{6}"
const zip_record_size = 22
const max_zip_comment_size = 65_535

spec fn has_zip_end(contents: [u8], comment_size: Int) -> Bool {
  at = contents.size - 22 - comment_size
  comment_size >= 0
    and at >= 0
    and contents[at..].starts_with("PK\u{5}\u{6}")
    and Int(contents[at + 20]) + 256 * Int(contents[at + 21]) == comment_size
}

// The comment may have the signature in it too, so every place is tried.
fn is_whole_zip(file: io.File) -> Bool {
  tail = last_bytes(file, zip_record_size + max_zip_comment_size)
  for comment_size in 0..=tail.size - zip_record_size {
    end = tail.size - comment_size
    if tail[end - zip_record_size..].starts_with(zip_signature)
        and tail.le16(end - 2) == u16(comment_size) {
      return true
    }
  }

  false
}
