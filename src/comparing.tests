import io
import system { FakeDisk }

with Fs, Disk, FileInfo, FileControl = FakeDisk.new()

fn order(contents: [u8], other: [u8]) -> Order {
  Fs.files["file"] = copy contents
  Fs.files["other"] = copy other
  compare(io.open("file"), io.open("other"))
}

test "a file is covered by an equal one, and by one that goes on" {
  expect order(each("", "ab", "abc"), "abc") == :covered
  expect order("", "") == :covered
}

test "other files sort as in a dictionary" {
  expect order(each("abb", "aazz"), "abc") == :before
  expect order(each("abcd", "abd", "b"), "abc") == :after
}

test "one different byte is noticed at either edge of a chunk" {
  contents = List.filled(2 * chunk_size + 1, u8(7))
  expect order(contents, contents) == :covered

  var changed = copy contents
  changed[each(0, chunk_size - 1, chunk_size, 2 * chunk_size)] = 8
  expect order(contents, changed) == :before
}
