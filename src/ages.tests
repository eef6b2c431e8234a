fn seconds_in(text: Str) -> Int? { Age.read(text).map(age => age.length().seconds()) }

test "an age is one to six digits and a unit" {
  expect seconds_in("0s") == 0
  expect seconds_in("000010s") == 10
  expect seconds_in("90m") == 5400
  expect seconds_in("36h") == 129_600
  expect seconds_in("999999d") == 86_399_913_600
}

test "nothing else is an age" {
  for text in ["", "90", "d", "1000000s", "0000001s", "1w", "1H", "1ms", "1ss", "1h30m", "1é"] {
    expect Age.read(text) is none
  }

  for number in ["-1", "+1", "-0", "1.5", "1e3", "1_0", "0x1", " 1", "1 ", "١"] {
    expect Age.read("{number}h") is none
  }
}

fn modified_at(seconds: Int, nanos: Int = 0) -> io.Stat {
  modified = FileTime.from_seconds(seconds, nanos)
  io.Stat { kind: :file, size: 0, modified, device: 0, inode: 0 }
}

test "a file is recent from a nanosecond after the cutoff, even before 1970" {
  seconds = each(-86_399_913_600, -1, 0, 1_800_000_000)
  cutoff = Moment.from_seconds(seconds) + 5us
  expect not is_recent(modified_at(Int.min_value()), cutoff)
  expect not is_recent(modified_at(seconds - 1, 999_999_999), cutoff)
  expect not is_recent(modified_at(seconds, 5000), cutoff)
  expect is_recent(modified_at(seconds, 5001), cutoff)
  expect is_recent(modified_at(seconds + 1), cutoff)
  expect is_recent(modified_at(Int.max_value()), cutoff)
}

expect not is_recent(modified_at(Int.max_value()), none)
