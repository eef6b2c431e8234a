fn names(pattern: Str, file_name: Str) -> List<Text> { Pattern.parse(pattern).names_in(file_name) }

test "the ways in which well-known programs name their leftovers" {
  expect names(`{name}~`, "notes.txt~") == ["notes.txt"]
  expect names(`#{name}#`, "#café.txt#") == ["café.txt"]
  expect names(`{name}.~{number}~`, "a.c.~12~") == ["a.c"]
  expect names(`.{name}.{random:6}`, ".a.tar.gz.Xy3_9q") == ["a.tar.gz"]
  expect names(`.{name}.{random}.tmp`, ".a.b.c.tmp") == ["a.b"]
}

test "other names don't match" {
  expect names(`{name}~`, "notes.txt").is_empty()
  expect names(`{name}~`, "~").is_empty()
  expect names(`#{name}#`, "#").is_empty()
  expect names(`{name}.~{number}~`, "a.c.~x~").is_empty()
  expect names(`{name}.~{number}~`, "a.c.~~").is_empty()
  expect names(`.{name}.{random:6}`, ".eslintrc.json").is_empty()
  expect names(`.{name}.{random:6}`, ".a.abcdefg").is_empty()
}

test "a name that can be read in two ways gives both" {
  expect names(`{name}{number}.tmp`, "a12.tmp") == ["a1", "a"]
}

test "a pattern that makes no sense is refused" {
  expect Pattern.parse("*.tmp") fails :not_one_name
  expect Pattern.parse(`{name}.{name}`) fails :not_one_name
  expect Pattern.parse(`{name}`) fails :no_fixed_text
  expect Pattern.parse(`{name}{random}`) fails :no_fixed_text
  expect Pattern.parse(`tmp/{name}`) fails :has_slash
  placeholder = each(`{pid}`, `{random`, `}`, `{random:0}`, `{random:}`, `{number:x}`)
  expect Pattern.parse(`{name}.` + placeholder) fails :unknown_placeholder
}

test "any name is found again in the leftovers that are named after it" (name: Text, serial: u32) {
  if name.is_empty() { return }
  expect names(`é{name}.{number}é`, "é{name}.{serial}é") == [name]
  expect names(`{random}-{name}~`, "x{serial}-{name}~") == [name]
}

test "a pattern with no other placeholder has one spelling for a name" {
  expect Pattern.parse(`.é{name}.é~`).only_spelling("a") == ".éa.é~"
  expect Pattern.parse(each(`{name}.{number}`, `{random:6}-{name}`)).only_spelling("a") is none
}
