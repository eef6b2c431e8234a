// Why a whole group is left as it is.
import file_details
import io
import ./completeness { Check }
import ./grouping { Group }
import ./locks { InUse }
import ./names { is_leftover_name }
import ./rule_file { Rules }

// A reason to leave a group alone that only a person can mend.
pub type Obstacle =
  | unclear_leftover(name: Text)
  | no_checks
  | not_regular
  | is_leftover
  | different_users
  | incomplete_choice(name: Text, failed_check: Text)

pub fn Obstacle.wording(self) -> Text {
  match self {
    :unclear_leftover(name) => "{name} may be a leftover of this file too"
    :no_checks => "the rules don't say how to recognize a complete file of this name"
    :not_regular => "the original isn't a regular file"
    :is_leftover => "the rules take a file of this name for a leftover"
    :different_users => "its files belong to different users"
    :incomplete_choice(name, failed_check) => "{name} fails `{failed_check}`"
  }
}

// Returns the checks for the group's file, or fails if the group has to be left whatever its files
// hold, and whoever has locked them.
pub fn admit(folder: io.Folder, group: Group, rules: Rules) -> [Check] {
  from rules, group

  claim if succeeds {
    group.unclear_leftover is none
      and group.markers.is_empty()
      and (not group.leftovers.is_empty() or not is_leftover_name(rules, group.target))
  }

  claim if succeeds {
    rules.gives_checks(group.target, result) and not result.is_empty()
  }

  if group.unclear_leftover is some(name) { fail Obstacle.unclear_leftover(name) }
  if group.markers.first() is some(name) { fail InUse { name, sign: :marker } }
  checks = rules.checks_for(group.target) else fail Obstacle.no_checks
  if folder.stat(group.target) is some(stat) and stat.kind is not :file {
    fail Obstacle.not_regular
  }

  // Such a name's guards are in another file's group. It never has leftovers of its own, so only
  // --keep can lead here, after a change of rules.
  if group.leftovers.is_empty() and grouping.is_named_like_leftover(rules, group.target) {
    fail Obstacle.is_leftover
  }

  checks
}

// Fails unless the original and the leftovers, of those that are there, all belong to one user.
pub fn require_one_owner(folder: io.Folder, group: Group) {
  claim never uses files except [files.read]

  var owners = Set<Int>()
  for name in group.leftovers.map(leftover => leftover.name[..]) + [group.target[..]] {
    if file_details.metadata_in(folder, name) is some(metadata) { owners.add(metadata.user) }
  }

  if owners.size > 1 { fail Obstacle.different_users }
}
