import ./completeness { Condition }

fn conditions(text: Str, name: Str) -> List<Condition>? {
  rules = parse(text)
  (try rules.checks_for(name)).map(check => check.condition)
}

fn mistake(text: Str) -> Text {
  _ = parse(text) catch e { return "{e.line_number}: {e.message}" }
  "no mistake"
}

test "an application has patterns for each role" {
  rules = parse(
    "# Editors\n\napplication GNU Emacs\n"
      + `  backup {name}~ #{name}#`
      + "\r\n"
      + `lock "{name} lock"`
  )
  expect rules.namings.map(naming => naming.role) == [:backup, :backup, :lock]
  expect rules.namings.all(naming => naming.application == "GNU Emacs")
  expect rules.namings[2].pattern.names_in("a lock") == ["a"]
}

test "the first files line that matches a name gives its checks" {
  text = "files *.json *.ipynb\n json\n min-size 3\nfiles *.*\n near-end %%EOF 1024"
  expect conditions(text, each("a.json", ".b.ipynb")) == [:json, :min_size(3)]
  expect conditions(text, "a.pdf") == [:near_end("%%EOF".bytes, 1024)]
  expect conditions(text, "Makefile") is none
}

test "a quoted word can spell any byte" (byte: u8) {
  text = "files *\n" + `begins-with "a \n\r\t\"\\\x` + Int(byte).hex(2) + `"`
  expect conditions(text, "a") == [:begins_with(concat(["a \n\r\t\"\\", [byte]]))]
}

test "folders of version control are always skipped" {
  rules = parse("skip node_modules build-*")
  expect rules.skips(each(".git", "node_modules", "build-1"))
  expect not rules.skips("src")
}

test "a mistake is reported with its line" {
  expect mistake("json") == "1: expected application, files or skip"
  expect mistake("application") == "1: expected a value after the first word"
  expect mistake("application a\njson") == "2: expected temporary, partial, backup, lock or marker"
  expect mistake("application a\nbackup *~") == `2: a pattern needs {name} exactly once`
  expect mistake("files a\nfiles b\njson") == "1: `files` needs at least one check below it"
  expect mistake("files a # mine") == "1: a comment needs a line of its own"
  expect mistake("skip a/b") == "1: a wildcard matches one name, so it can't have a slash"
  expect mistake(`skip "\xff"`) == "1: a name has to be UTF-8"
}

test "a check that can't be read is never passed over" {
  expect mistake("files *\nends-with a b").starts_with("2: expected begins-with TEXT")
  expect mistake("files *\nzip 22").ends_with("min-size BYTES, json or zip")
  expect mistake("files *\nmin-size " + each("-1", "1k", "9223372036854775807"))
    == "2: expected a number of bytes"
  expect mistake("files *\nnear-end abc 2") == "2: the text can't fit in so few bytes"
  expect mistake("files *\nends-with \"\"") == "2: a value can't be empty"
  expect mistake("files *\nends-with \"a") == "2: a quote isn't closed"
  expect mistake("files *\nends-with \"a\"b") == "2: expected a space after the closing quote"
  expect mistake("files *\nends-with " + each(`"\q"`, `"\x1"`, `"\`)).starts_with("2: the escapes")
}

test "no line makes the parser panic" (line: Text) {
  _ = mistake(each("", "files *\n", "files *\nends-with \"", "application a\nbackup ") + line)
}
