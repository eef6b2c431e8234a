// --older-than: which leftovers are recent, and what follows from that.
// - A recent leftover is grouped and compared like any other, since it may be a rival, or show that
//   its file is in use. But it gets no step and no line, and is only counted.
// - It's nobody's keeper, since its writer may yet discard it. `actions.delete_copies` checks that
//   again, once it has locked the keeper.
// - A group that has no older leftover isn't examined at all.
import io
import system { FileTime }
import ./comparing { is_covered }
import ./grouping { Group }
import ./jobs { Job }
import ./survey { Examined, Survey }

// The cutoff is AGE before the run began. A run without --older-than has none.
pub fn is_recent(stat: io.Stat, cutoff: Moment?) -> Bool {
  // It's exact to the nanosecond, for any time that a disk can give.
  claim if 0 <= stat.modified.subsecond_nanos < 1_000_000_000 {
    nanos = stat.modified.seconds * 1_000_000_000 + stat.modified.subsecond_nanos
    result == (cutoff is some(moment) and nanos > moment.micros() * 1000)
  }

  cutoff is some(moment) and stat.modified > FileTime.of(moment)
}

// The files of one folder that were recent when it was listed, or when they were examined.
pub type Recent { names: Set<Text> }

pub fn Recent.new(entries: [io.Entry], cutoff: Moment?) -> Recent {
  recent = entries.filter(entry => is_recent(entry.stat, cutoff))
  Recent { names: Set.of(recent.map(entry => entry.name)) }
}

// A leftover may have been written to since its folder was listed.
pub fn Recent.add_examined(edit self, found: Survey, cutoff: Moment?) {
  claim every each in found.leftovers {
    if is_recent(each.seen.stat, cutoff) { @has(each.seen.name) }
  }

  for each in found.leftovers {
    if is_recent(each.seen.stat, cutoff) { @names.add(each.seen.name) }
  }
}

pub fn Recent.has(self, name: Text) -> Bool { @names.has(name) }

pub fn Recent.count_in(self, group: Group) -> Size {
  group.leftovers.count(each => @has(each.name))
}

pub fn Recent.has_all_of(self, group: Group) -> Bool {
  group.leftovers.all(each => @has(each.name))
}

// Returns the copy that each leftover may be deleted in favor of, if it has one. That's the file
// that covers it, unless that's a recent version. The original's age doesn't matter.
pub fn Recent.keepers(self, job: Job, found: Survey) -> List<Text?> {
  proved require every name in found.versions { found.has_leftover(name) }
  claim never uses files except [files.read]
  claim if succeeds {
    result.size == found.leftovers.size and are_keepers(job, found, result)
  }

  // A complete leftover that only recent versions cover stays, so `classify` adds it to these.
  var older = found.versions.filter(name => not @has(name)), keepers = List<Text?>()
  for done, each in found.leftovers {
    invariant every name in older { found.has_leftover(name) }
    invariant keepers.size == done and are_keepers(job, found, keepers)

    name = each.seen.name
    var keeper: Text? = none
    if each.finding is :covered(cover) and not @has(name) {
      if cover == job.target or not @has(cover) {
        keeper = cover
      } else if survey.classify(job.folder, name, job.folder.open(name), job.checks, edit older)
          is :covered(other) {
        keeper = other
      }
    }

    keepers.push(keeper)
  }

  keepers
}

spec fn are_keepers(job: Job, found: Survey, keepers: [Text?]) -> Bool {
  every at, keeper in keepers {
    if keeper is some(name) {
      at < found.leftovers.size and was_found_to_cover(job, found, name, found.leftovers[at])
    }
  }
}

// Either the survey found that, or a later comparison with another of the survey's files did.
pub spec fn was_found_to_cover(job: Job, found: Survey, keeper: Text, each: Examined) -> Bool {
  each.finding == :covered(keeper)
    or (found.has_leftover(keeper) and is_covered(job.folder, each.seen.name, keeper))
}
