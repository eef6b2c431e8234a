fn seconds_in(text: Str) -> Int? { Age.read(text).map(age => age.length().seconds()) }

test "an age is one to six digits and a unit" {
  expect seconds_in("0s") == 0
  expect seconds_in("000010s") == 10
  expect seconds_in("90m") == 5400
  expect seconds_in("36h") == 129_600
  expect seconds_in("999999d") == 86_399_913_600
}

test "nothing else is an age" {
  for text in ["", "90", "d", "1000000s", "0000001s", "1w", "1H", "1ms", "1ss", "1h30m", "1é"] {
    expect Age.read(text) is none
  }

  for number in ["-1", "+1", "-0", "1.5", "1e3", "1_0", "0x1", " 1", "1 ", "١"] {
    expect Age.read("{number}h") is none
  }
}
