// Compares files byte for byte, a chunk at a time, so that their size doesn't matter.
import io

const chunk_size = 256 * 1024

// Where one file's bytes stand beside another's. One that's `covered` equals the other or the
// beginning of it. Any other sorts before or after it, as in a dictionary.
pub type Order = covered | before | after

// Every read of this file has agreed with `contents`, as it does unless someone rewrites the file.
pub spec fn has_contents(folder: io.Folder, name: Str, contents: [u8]) -> Bool {
  folder.name_of(name) returns _ and io.holds(folder.name_of(name), contents)
}

// The bytes of one file equal or begin those of the other.
pub spec fn is_covered(folder: io.Folder, name: Str, keeper: Str) -> Bool {
  every contents: List<u8> {
    every kept: List<u8> {
      if has_contents(folder, name, contents) and has_contents(folder, keeper, kept) {
        kept.starts_with(contents)
      }
    }
  }
}

pub fn compare(file: io.File, other: io.File) -> Order {
  claim never uses files except [files.read]
  claim every contents: List<u8> {
    every other_contents: List<u8> {
      if succeeds and io.holds(file.name, contents) and io.holds(other.name, other_contents) {
        (result is :covered) == other_contents.starts_with(contents)
      }
    }
  }

  size = file.size()
  common = min(size, other.size())
  var at = 0
  while at < common {
    invariant 0 <= at <= common
    invariant every contents: List<u8> {
      every other_contents: List<u8> {
        if io.holds(file.name, contents) and io.holds(other.name, other_contents) {
          contents[..at] == other_contents[..at]
        }
      }
    }

    count = min(common - at, chunk_size)
    chunk = file.read_exact(at, count) else fail file.error(:changed)
    other_chunk = other.read_exact(at, count) else fail other.error(:changed)
    if chunk != other_chunk {
      return if chunk < other_chunk { :before } else { :after }
    }

    at += count
  }

  if common == size { :covered } else { :after }
}
