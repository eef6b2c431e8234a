// Why a search in overlapping pieces finds all that one search of the whole would.
part of completeness

proof fn overlap_misses_nothing(bytes: [u8], marker: [u8], cut: Int) {
  require 0 <= cut, cut + marker.size <= bytes.size
  claim bytes.contains(marker)
    == (bytes[..cut + marker.size].contains(marker) or bytes[cut..].contains(marker))
}
