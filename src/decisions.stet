// Decides what becomes of each leftover in a group, once their contents have been compared.

pub type Original = missing | complete | incomplete(failed_check: Text)

// A leftover is `covered` if its bytes equal or begin its keeper, which is the complete original or
// a complete leftover that isn't `covered` itself. The versions are complete, and each has bytes
// that no other complete copy has. A recent version may yet be discarded, so it's nobody's keeper.
pub type Finding =
  | covered(keeper: Text)
  | covered_by_recent(version: Text)
  | version
  | fragment(failed_check: Text)

pub type Doubt =
  | incomplete(failed_check: Text)
  | differs_from_original
  | original_is_incomplete
  | rival_versions
  | others_are_waiting

pub type Fate = delete(keeper: Text) | restore | set_aside(Doubt) | leave(recent: Text)

// `has_waiting` says that an earlier run set aside leftovers of this file. One of them may be a
// rival version, as when that run was interrupted halfway, so nothing is restored then.
pub fn fates(findings: [Finding], original: Original, has_waiting: Bool) -> List<Fate> {
  claim result.size == findings.size

  // Just the covered leftovers are deleted.
  claim every at, finding in findings {
    if finding is :covered(keeper) {
      result[at] == :delete(keeper)
    } else {
      result[at] is not :delete(_)
    }
  }

  // A missing file is restored from its only version.
  claim every at, finding in findings {
    (result[at] is :restore)
      == (finding is :version
        and original is :missing
        and not has_waiting
        and findings.count(each => each is :version) == 1)
  }

  // A restore never picks a winner: no other complete copy has bytes that the restored one lacks.
  claim every at, fate in result {
    every other, finding in findings {
      if fate is :restore and other != at { finding is not :version }
    }
  }

  has_rivals = findings.count(finding => finding is :version) > 1
  findings.map(finding => match finding {
    :covered(keeper) => :delete(keeper)
    :covered_by_recent(version) => :leave(version)
    :fragment(failed_check) => :set_aside(:incomplete(failed_check))
    :version => fate_of_version(original, has_rivals, has_waiting)
  })
}

table fate_of_version(original: Original, has_rivals: Bool, has_waiting: Bool) -> Fate {
  :complete      | _     | _     => :set_aside(:differs_from_original)
  :incomplete(_) | _     | _     => :set_aside(:original_is_incomplete)
  :missing       | true  | _     => :set_aside(:rival_versions)
  :missing       | false | true  => :set_aside(:others_are_waiting)
  :missing       | false | false => :restore
}
