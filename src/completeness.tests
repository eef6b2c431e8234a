import io
import system { FakeDisk }

with Fs, Disk, FileInfo, FileControl = FakeDisk.new()

fn passes(contents: [u8], condition: Condition) -> Bool {
  Fs.files["file"] = copy contents
  first_failed(io.open("file"), [Check { condition, wording: "" }]) is none
}

test "markers at the beginning and at the end" {
  expect passes("%PDF-1.7", :begins_with("%PDF".bytes))
  expect not passes(each("", "%PD", " %PDF"), :begins_with("%PDF".bytes))
  expect passes(each("END", "the END"), :ends_with("END".bytes))
  expect not passes(each("", "ND", "END\n"), :ends_with("END".bytes))
}

test "a marker near the end has to be wholly in its window" {
  expect passes(each("EOF", "...EOF..", "EOF."), :near_end("EOF".bytes, 5))
  expect not passes(each("", "EOF...", "...EO"), :near_end("EOF".bytes, 5))
}

test "a least size" {
  expect passes("abc", :min_size(3))
  expect not passes("ab", :min_size(3))
}

test "no beginning of a JSON document is complete" {
  document = `{"a": [1, "}", {"b": null}], "a": 2}`
  expect passes(each("", "\u{FEFF}") + document, :json)
  expect not passes(document[..each(0..document.size)], :json)
  expect not passes(each("12", `{}{`, "[]\0\0"), :json)
}

test "deeply nested JSON is still judged" {
  expect passes("[".repeat(20_000) + "]".repeat(20_000), :json)
  expect not passes("[".repeat(20_000) + "]".repeat(19_999), :json)
}

test "every byte of a JSON file counts, on either side of a chunk's edge" {
  mark = each("", "\u{FEFF}")
  document = " ".repeat(chunk_size - 2) + "true"
  expect passes(mark + document, :json)

  at = chunk_size + each(-1, 0, 1)
  expect not passes(mark + document[..at], :json)
  expect not passes(mark + document[..at] + "x" + document[at + 1..], :json)
}

test "the first check that fails is the one that's reported" {
  Fs.files["file"] = "ab".bytes
  checks = [
    Check { condition: :min_size(1), wording: "one" },
    Check { condition: :min_size(3), wording: "three" },
    Check { condition: :json, wording: "json" },
  ]
  expect first_failed(io.open("file"), checks)?.wording == "three"
}
