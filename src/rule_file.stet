// The user's description of how applications name their leftovers, and of what a complete file
// looks like. README.md gives the format.
import glob
import scan
import ./completeness { Check, Condition }
import ./patterns { Pattern }

pub type Role = temporary | partial | backup | lock | marker

// One way in which an application names a file that it keeps beside the one that it's saving.
pub data Naming { application: Text, role: Role, pattern: Pattern }

data FileType { globs: List<Text>, checks: List<Check>, line_number: Int }

pub type Rules {
  pub readonly namings: List<Naming>,
  file_types: List<FileType>,
  skipped_folders: List<Text>,
}
  // With nothing to check, every fragment would count as complete.
  claim every file_type in @file_types { not file_type.checks.is_empty() }

// Returns none if the rules don't say how to recognize a complete file of this name.
pub fn Rules.checks_for(self, name: Str) -> [Check]? {
  claim (result is not none) == @can_check(name)
  claim if result is some(checks) { @gives_checks(name, checks) and not checks.is_empty() }

  file_type = try @file_types.first_where(each => matches_any(each.globs, name))
  file_type.checks[..]
}

pub spec fn Rules.can_check(self, name: Str) -> Bool {
  any file_type in @file_types { file_type.covers(name) }
}

// These are the checks of the first `files` line that matches the name.
pub spec fn Rules.gives_checks(self, name: Str, checks: [Check]) -> Bool {
  any at, file_type in @file_types {
    file_type.covers(name)
      and checks == file_type.checks
      and every earlier in 0..at { not @file_types[earlier].covers(name) }
  }
}

spec fn FileType.covers(self, name: Str) -> Bool {
  any wildcard in @globs { glob.matches_wildcard(wildcard, name) }
}

pub fn Rules.skips(self, folder_name: Str) -> Bool { matches_any(@skipped_folders, folder_name) }

fn matches_any(globs: [Text], name: Str) -> Bool {
  globs.any(pattern => glob.matches_wildcard(pattern, name))
}

pub data BadRules { line_number: Int, message: Text }
data BadLine { message: Text }

type Section = top | application(Text) | files

// The rules that have been read so far.
type Draft {
  namings: List<Naming> = [],
  file_types: List<FileType> = [],
  skipped_folders: List<Text> = [".git", ".hg", ".svn"],
}

pub fn parse(text: Str) -> Rules {
  var draft = Draft {}, section = Section.top
  for index, line in text.lines() {
    draft.add_line(edit section, line.trim(), index + 1) catch e {
      fail BadRules { line_number: index + 1, message: e.message }
    }
  }

  if draft.file_types.first_where(each => each.checks.is_empty()) is some(unchecked) {
    message = "`files` needs at least one check below it"
    fail BadRules { line_number: unchecked.line_number, message }
  }

  Draft { namings, file_types, skipped_folders } = take draft
  Rules { namings, file_types, skipped_folders }
}

fn Draft.add_line(edit self, edit section: Section, line: Str, line_number: Int) {
  if line.is_empty() or line.starts_with("#") { return }
  words = split_words(line)
  keyword = words[0].utf8_lossy()
  values = words[1..]
  match keyword {
    "skip" => @skipped_folders.append(parse_globs(values))
    "application" => section = :application(as_texts(values).join(" "))
    "files" => {
      @file_types.push(FileType { globs: parse_globs(values), checks: [], line_number })
      section = :files
    }
    else => match section {
      :top => fail BadLine { message: "expected application, files or skip" }
      :application(application) => @namings.append(parse_namings(application, keyword, values))
      :files => {
        check = Check { condition: parse_condition(keyword, values), wording: line }
        @file_types[@file_types.size - 1].checks.push(check)
      }
    }
  }
}

fn parse_globs(values: [List<u8>]) -> List<Text> {
  globs = as_texts(values)
  if globs.any(pattern => pattern.has('/')) {
    fail BadLine { message: "a wildcard matches one name, so it can't have a slash" }
  }

  globs
}

fn parse_namings(application: Str, keyword: Str, values: [List<u8>]) -> List<Naming> {
  role = Role.from_name(keyword)
    else fail BadLine { message: "expected temporary, partial, backup, lock or marker" }

  as_texts(values).map(text => {
    pattern = Pattern.parse(text) catch e { fail BadLine { message: e.message } }
    Naming { application, role, pattern }
  })
}

fn parse_condition(keyword: Str, values: [List<u8>]) -> Condition {
  match (keyword, values) {
    ("begins-with", [marker]) => :begins_with(marker)
    ("ends-with", [marker]) => :ends_with(marker)
    ("near-end", [marker, digits]) => {
      window = parse_size(digits)
      if window < marker.size {
        fail BadLine { message: "the text can't fit in so few bytes" }
      }

      :near_end(marker, window)
    }
    ("min-size", [digits]) => :min_size(parse_size(digits))
    ("json", []) => :json
    ("zip", []) => :zip
    else => fail BadLine {
      message: "expected begins-with TEXT, ends-with TEXT, near-end TEXT BYTES, min-size BYTES, json or zip",
    }
  }
}

fn parse_size(digits: [u8]) -> Size {
  if digits.to_int() is some(number) and Size.of(number) is some(size) { return size }
  fail BadLine { message: "expected a number of bytes" }
}

fn as_texts(values: [List<u8>]) -> List<Text> {
  if values.is_empty() {
    fail BadLine { message: "expected a value after the first word" }
  }

  values.map(value => Text(value.utf8() else fail BadLine { message: "a name has to be UTF-8" }))
}

const blanks = ascii_set(" \t")
const quote_or_backslash = ascii_set(`"\`)

// Words are bytes, since a quoted one can spell a binary file's marker.
fn split_words(line: Str) -> List<List<u8>> {
  var scanner = scan.new(line), words = List<List<u8>>()
  while not scanner.is_at_end() {
    if scanner.eat(`"`) {
      words.push(read_quoted(edit scanner))
    } else {
      word = scanner.eat_until_one_of(blanks)
      if word == "#" {
        fail BadLine { message: "a comment needs a line of its own" }
      }

      words.push(copy word.bytes)
    }

    if scanner.eat_while(blanks).is_empty() and not scanner.is_at_end() {
      fail BadLine { message: "expected a space after the closing quote" }
    }
  }

  words
}

fn read_quoted(edit scanner: scan.Scanner) -> List<u8> {
  var word = List<u8>()
  loop {
    word.extend(scanner.eat_until_one_of(quote_or_backslash))
    if scanner.eat(`"`) { break }
    if not scanner.eat(`\`) { fail BadLine { message: "a quote isn't closed" } }
    word.push(read_escape(edit scanner)
      else fail BadLine { message: `the escapes are \n, \r, \t, \", \\ and \xHH` })
  }

  if word.is_empty() { fail BadLine { message: "a value can't be empty" } }
  word
}

fn read_escape(edit scanner: scan.Scanner) -> u8? {
  match try scanner.next() {
    'n' => '\n'
    'r' => '\r'
    't' => '\t'
    '"' => '"'
    '\\' => '\\'
    'x' => {
      high = try (try scanner.next()).to_digit(16)
      low = try (try scanner.next()).to_digit(16)
      u8(high * 16 + low)
    }
    else => none
  }
}
