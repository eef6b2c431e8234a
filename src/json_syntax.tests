import json

fn recognizes(bytes: [u8]) -> Bool {
  var recognizer = Recognizer.new()
  recognizer.add(bytes)
  recognizer.is_whole()
}

fn parses(bytes: [u8]) -> Bool {
  _ = json.parse_with(bytes, json.Options { allow_duplicates: true }) catch _ { return false }
  true
}

const document =
  `{"a": [0, -1.50e+3, 12E9, true, false, null, "\u00a9\n\""], "b": {}, "c": [[], {"d": 0.1}]}`

test "agrees with the library's parser, whichever byte is changed, added or dropped" {
  expect recognizes(document)
  for at in 0..document.size {
    (head, tail) = (document[..at], document[at + 1..])
    expect recognizes(head + tail) == parses(head + tail)
    for byte in u8(0)..128 {
      for damaged in [concat([head, [byte], tail]), concat([head, [byte], document[at..]])] {
        expect recognizes(damaged) == parses(damaged)
      }
    }
  }
}

test "any document is whole, and isn't without its last byte" (sample: json.Sample) {
  text = "[{sample.tree().json()}]"
  expect recognizes(text) and not recognizes(text[..text.size - 1])
}

test "a lone number is whole only once something follows it" {
  expect recognizes("12\n") and not recognizes("12")
}
