fn modified_at(seconds: Int, nanos: Int = 0) -> io.Stat {
  modified = FileTime.from_seconds(seconds, nanos)
  io.Stat { kind: :file, size: 0, modified, device: 0, inode: 0 }
}

test "a file is recent from a nanosecond after the cutoff, even before 1970" {
  seconds = each(-86_399_913_600, -1, 0, 1_800_000_000)
  cutoff = Moment.from_seconds(seconds) + 5us
  expect not is_recent(modified_at(Int.min_value()), cutoff)
  expect not is_recent(modified_at(seconds - 1, 999_999_999), cutoff)
  expect not is_recent(modified_at(seconds, 5000), cutoff)
  expect is_recent(modified_at(seconds, 5001), cutoff)
  expect is_recent(modified_at(seconds + 1), cutoff)
  expect is_recent(modified_at(Int.max_value()), cutoff)
}

expect not is_recent(modified_at(Int.max_value()), none)
