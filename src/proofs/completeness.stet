// Why a search in overlapping pieces finds all that one search of the whole would.
part of completeness

proof fn overlap_misses_nothing(bytes: [u8], marker: [u8], cut: Int) {
  require 0 <= cut, cut + marker.size <= bytes.size
  claim bytes.contains(marker)
    == (bytes[..cut + marker.size].contains(marker) or bytes[cut..].contains(marker))

  prove every at in 0..=cut {
    appears_at(bytes, marker, at) == appears_at(bytes[..cut + marker.size], marker, at)
  }

  prove every at in cut..=bytes.size {
    appears_at(bytes, marker, at) == appears_at(bytes[cut..], marker, at - cut)
  }
}
