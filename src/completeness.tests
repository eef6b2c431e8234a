import io
import system { FakeDisk }
import ./rule_file

with Fs, Disk, FileInfo, FileControl = FakeDisk.new()

fn passes(contents: [u8], condition: Condition) -> Bool {
  Fs.files["file"] = copy contents
  first_failed(io.open("file"), [Check { condition, wording: "" }]) is none
}

test "markers at the beginning and at the end" {
  expect passes("%PDF-1.7", :begins_with("%PDF".bytes))
  expect not passes(each("", "%PD", " %PDF"), :begins_with("%PDF".bytes))
  expect passes(each("END", "the END"), :ends_with("END".bytes))
  expect not passes(each("", "ND", "END\n"), :ends_with("END".bytes))
}

test "a marker near the end has to be wholly in its window" {
  expect passes(each("EOF", "...EOF..", "EOF."), :near_end("EOF".bytes, 5))
  expect not passes(each("", "EOF...", "...EO"), :near_end("EOF".bytes, 5))
}

test "a marker is found anywhere in a wide window, even across a chunk's edge" {
  window = 3 * chunk_size + 2
  marker: Text = each("M", "moov", "m".repeat(chunk_size + 1))
  before = each(0, 7)
  edge = each(0, chunk_size, 2 * chunk_size, window)
  for at in max(edge - 5, -before)..=min(edge + 1, window - marker.size) {
    contents = ".".repeat(before + at) + marker + ".".repeat(window - at - marker.size)
    expect passes(contents, :near_end(copy marker.bytes, window)) == (at >= 0)
    expect passes(contents, :near_end(copy marker.bytes, 99_999_999_999))
    expect not passes(contents, :near_end(concat([marker, "!"]), window))
  }
}

test "a least size" {
  expect passes("abc", :min_size(3))
  expect not passes("ab", :min_size(3))
}

test "no beginning of a JSON document is complete" {
  document = `{"a": [1, "}", {"b": null}], "a": 2}`
  expect passes(each("", "\u{FEFF}") + document, :json)
  expect not passes(document[..each(0..document.size)], :json)
  expect not passes(each("12", `{}{`, "[]\0\0"), :json)
}

test "deeply nested JSON is still judged" {
  expect passes("[".repeat(20_000) + "]".repeat(20_000), :json)
  expect not passes("[".repeat(20_000) + "]".repeat(19_999), :json)
}

test "every byte of a JSON file counts, on either side of a chunk's edge" {
  mark = each("", "\u{FEFF}")
  document = " ".repeat(chunk_size - 2) + "true"
  expect passes(mark + document, :json)

  at = chunk_size + each(-1, 0, 1)
  expect not passes(mark + document[..at], :json)
  expect not passes(mark + document[..at] + "x" + document[at + 1..], :json)
}

test "the first check that fails is the one that's reported" {
  Fs.files["file"] = "ab".bytes
  checks = [
    Check { condition: :min_size(1), wording: "one" },
    Check { condition: :min_size(3), wording: "three" },
    Check { condition: :json, wording: "json" },
  ]
  expect first_failed(io.open("file"), checks)?.wording == "three"
}

const example_text: [u8] = embed "../example.rules"
const example_rules = rule_file.parse(example_text.utf8_lossy()) catch e { panic("{e.message}") }

// Returns each size at which the example rules take the beginning of a file for all of it.
fn complete_sizes(name: Str, whole: [u8]) -> List<Int> {
  checks = example_rules.checks_for(name) else panic("the example rules cover this name")
  var sizes = List<Int>()
  for size in 0..=whole.size {
    Fs.files["file"] = copy whole[..size]
    if first_failed(io.open("file"), checks) is none { sizes.push(size) }
  }

  sizes
}

fn archive(entries: [u8], comment: [u8]) -> List<u8> {
  directory = "PK\u{1}\u{2}" + "d".repeat(42)
  var bytes = concat(["PK\u{3}\u{4}", entries, directory, "PK\u{5}\u{6}", "\0".repeat(16)])
  bytes.put_le16(u16(comment.size))
  bytes.extend(comment)
  bytes
}

// What an archive's files and its comment are made of. None has a zero, so they can begin an end
// record, but can't spell a whole one that fits in so small a file.
table Filling | text: Str {
  letter      | "x"
  signature   | "PK\u{5}\u{6}"
  sentence    | "More than the 22 bytes of a record."
}

fn fill(fillings: [Filling]) -> Text { fillings.first_items(4).map(each => each.text).join("") }

test "by the example rules, an archive is complete, and no beginning of it is" (
  entries: List<Filling>,
  comment: List<Filling>,
) {
  whole = archive(fill(entries), fill(comment))
  for name in ["a.zip", "a.docx", "a.xlsx", "a.odt"] {
    expect complete_sizes(name, whole) == [whole.size]
  }
}

test "a zip's comment has to be just as long as its record says, up to the longest" {
  whole = archive("e".repeat(each(0, 70_000)), "c".repeat(each(0, 1, 255, 256, 258, 65_535)))
  expect passes(whole, :zip)
  expect not passes(whole[..whole.size - 1], :zip)
  expect not passes(concat([whole, "c"]), :zip)
}

test "a zip that holds another passes when it's cut just at that one's end, and nowhere else" {
  inner = archive("inner", "")
  whole = archive(inner, "")
  expect complete_sizes("a.zip", whole) == [4 + inner.size, whole.size]
}

test "by the example rules, a PNG is complete, and no beginning of it is" (pixels: List<Filling>) {
  whole =
    concat([[0x89], "PNG\r\n\u{1a}\n", fill(pixels), "\0\0\0\0IEND", [0xae, 0x42, 0x60, 0x82]])
  expect complete_sizes("a.png", whole) == [whole.size]
}

test "by the example rules, an SVG is only complete once it's closed" (text: List<Filling>) {
  picture = each("", `<?xml version="1.0"?>`) + "<svg><g/><text>{fill(text)}</text></svg>"
  expect complete_sizes("a.svg", picture + "\n") == [picture.size, picture.size + 1]
}
