// Notices files that were made after their folder was listed. Listing it again for each group would
// take quadratic time, so this looks up just the names that the rules spell out in full.
import io
import system
import ./locks { InUse }
import ./rule_file { Role, Rules }

// Fails if a marker is named after `stem`, or a lock file that isn't one of ours.
pub fn refuse_guards(folder: io.Folder, rules: Rules, stem: Str, is_held: fn(Str) -> Bool) {
  claim never uses files except [files.read]

  for name in spellings(rules, [:lock, :marker], stem) {
    if not is_held(name) and folder.exists(name) { fail InUse { name, sign: :new } }
  }
}

// Fails if a leftover of `target` isn't among the names that were listed.
pub fn refuse_leftovers(folder: io.Folder, rules: Rules, target: Str, listed: Set<Text>) {
  claim never uses files except [files.read]

  for name in spellings(rules, [:temporary, :partial, :backup], target) {
    if not listed.has(name) and folder.exists(name) { fail InUse { name, sign: :new } }
  }
}

// No file has a longer name, and it's an error to look one up.
const max_name_bytes = 255

fn spellings(rules: Rules, roles: [Role], stem: Str) -> List<Text> {
  rules.namings
    .filter_map(naming => if roles.has(naming.role) {
      naming.pattern.only_spelling(stem)
    } else {
      none
    })
    .filter(name => system.raw_name_bytes(name).size <= max_name_bytes)
}
