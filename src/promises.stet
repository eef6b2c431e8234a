// When a file may be changed, in terms of the user's rules and the folder's listing alone. Only
// claims use this, and it says nothing of groups, surveys or plans, so it can't share their slips.
import file_details
import io
import ./comparing { is_covered }
import ./completeness { is_incomplete_file }
import ./jobs { Job }
import ./locks { Held, is_held_by_change, was_free, was_missing }
import ./names {
  is_leftover_of, is_listed, is_lock_file_of, is_marker_of, leads_to, may_be_leftover_of,
}
import ./rule_file { Rules }
import ./shelf

pub spec fn is_listing_of(folder: io.Folder, listing: [io.Entry]) -> Bool {
  any io.Folder.list(listed, path) returned entries {
    listed.handle == folder.handle and path == "" and entries == listing
  }
}

// It's the folder's listing, with this file added if it was missing.
pub spec fn is_listing_with(folder: io.Folder, listing: [io.Entry], file: Str) -> Bool {
  (is_listed(listing, file) and is_listing_of(folder, listing))
    or (listing.last() is some(added)
      and added.name == file
      and is_listing_of(folder, listing[..listing.size - 1]))
}

// It's the intended file itself, or a leftover of it.
pub spec fn is_of_file(listing: [io.Entry], rules: Rules, name: Str, file: Str) -> Bool {
  name == file or is_leftover_of(rules, listing, name, file)
}

// No complete file that may be a leftover of the same file has bytes that this one lacks, and
// none is waiting from an earlier run.
pub spec fn has_no_rival(listing: [io.Entry], rules: Rules, job: Job, name: Str) -> Bool {
  (every entry in listing {
    if may_be_leftover_of(rules, listing, entry, job.target) { is_no_rival(job, entry.name, name) }
  })
    and any shelf.has_waiting(within, file) returned false {
      within.handle == job.folder.handle and file == job.target
    }
}

pub spec fn is_no_rival(job: Job, other: Str, name: Str) -> Bool {
  other == name
    or was_missing(job.folder, other)
    or is_incomplete_file(job.folder, other, job.checks)
    or is_covered(job.folder, other, name)
}

// Linux gave the same owner for these two open files.
pub spec fn has_same_owner(held: Held, keeper: Held) -> Bool {
  any file_details.metadata_of<io.File>(file) returned mine {
    file.handle == held.file.handle and any file_details.metadata_of<io.File>(other) returned kept {
      other.handle == keeper.file.handle and kept.user == mine.user
    }
  }
}

// The job is in this folder, and has the checks that the rules give for its file.
pub spec fn is_set_up(folder: io.Folder, rules: Rules, job: Job) -> Bool {
  job.folder.handle == folder.handle
    and job.folder.name == folder.name
    and rules.gives_checks(job.target, job.checks)
    and not job.checks.is_empty()
}

// The file has no marker and no unclear leftover. Nobody had a lock on it, on a leftover of it, or
// on a lock file that's named after either.
pub spec fn is_unopposed(folder: io.Folder, listing: [io.Entry], rules: Rules, file: Str) -> Bool {
  was_free(folder, file)
    and (every entry in listing {
      if may_be_leftover_of(rules, listing, entry, file) {
        is_leftover_of(rules, listing, entry.name, file) and was_free(folder, entry.name)
      }
    })
    and every entry in listing {
      every stem: Text {
        if leads_to(rules, stem, file) {
          not is_marker_of(rules, entry, stem)
            and (not is_lock_file_of(rules, entry, stem) or was_free(folder, entry.name))
        }
      }
    }
}

// We hold each lock file that's named after the intended file, or after this leftover. It may be a
// hard link to another file that the change holds. `other` is its second file, or else this one
// again.
pub spec fn holds_lock_files(
  listing: [io.Entry],
  rules: Rules,
  job: Job,
  held: Held,
  other: Held,
) -> Bool {
  every entry in listing {
    if is_lock_file_of(rules, entry, job.target) or is_lock_file_of(rules, entry, held.seen.name) {
      job.holds(entry.name)
        or is_held_by_change(job.lock_files, held, other, job.folder, entry.name)
    }
  }
}
