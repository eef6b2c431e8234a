// Decides what becomes of each leftover in a group, once their contents have been compared.

pub type Original = missing | complete | incomplete(failed_check: Text)

// What a leftover's bytes show. It's `covered` if they equal or begin those of the complete
// original, or of a version. The versions are complete, and each has bytes that no other complete
// copy has.
pub type Finding = covered(cover: Text) | version | fragment(failed_check: Text)

pub type Doubt =
  | incomplete(failed_check: Text)
  | differs_from_original
  | original_is_incomplete
  | rival_versions
  | others_are_waiting

pub type Fate = delete(keeper: Text) | restore | set_aside(Doubt) | leave(recent: Text)

// A leftover's keeper is the copy that it may be deleted in favor of. One that's covered has none
// if only recent versions cover it.
//
// `has_waiting` says that an earlier run set aside leftovers of this file. One of them may be a
// rival version, as when that run was interrupted halfway, so nothing is restored then.
pub fn fates(
  findings: [Finding],
  keepers: [Text?],
  original: Original,
  has_waiting: Bool,
) -> List<Fate> {
  require keepers.size == findings.size
  claim result.size == findings.size

  // Just the covered leftovers that have a keeper are deleted.
  claim every at, finding in findings {
    if finding is :covered(_) and keepers[at] is some(keeper) {
      result[at] == :delete(keeper)
    } else {
      result[at] is not :delete(_)
    }
  }

  // A missing file is restored from its only version.
  claim every at, finding in findings {
    (result[at] is :restore)
      == (finding is :version
        and original is :missing
        and not has_waiting
        and findings.count(each => each is :version) == 1)
  }

  // A restore never picks a winner: no other complete copy has bytes that the restored one lacks.
  claim every at, fate in result {
    every other, finding in findings {
      if fate is :restore and other != at { finding is not :version }
    }
  }

  has_rivals = findings.count(finding => finding is :version) > 1
  List.filled_by(findings.size, at => match findings[at] {
    :covered(cover) => if keepers[at] is some(keeper) { :delete(keeper) } else { :leave(cover) }
    :fragment(failed_check) => :set_aside(:incomplete(failed_check))
    :version => fate_of_version(original, has_rivals, has_waiting)
  })
}

table fate_of_version(original: Original, has_rivals: Bool, has_waiting: Bool) -> Fate {
  :complete      | _     | _     => :set_aside(:differs_from_original)
  :incomplete(_) | _     | _     => :set_aside(:original_is_incomplete)
  :missing       | true  | _     => :set_aside(:rival_versions)
  :missing       | false | true  => :set_aside(:others_are_waiting)
  :missing       | false | false => :restore
}
