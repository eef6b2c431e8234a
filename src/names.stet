// What the rules make of a file's name, as README.md describes it. Only claims use this.
import io
import ./rule_file { Role, Rules }

// Some application gives this name to a file that has this role for `stem`.
pub spec fn is_named_after(rules: Rules, name: Str, role: Role, stem: Str) -> Bool {
  opaque

  claim if result { stem.size < name.size }

  stem != "."
    and stem != ".."
    and any naming in rules.namings { naming.role == role and naming.pattern.fits(name, stem) }
}

pub spec fn is_lock_or_marker(rules: Rules, name: Str) -> Bool {
  any stem: Text {
    is_named_after(rules, name, :lock, stem) or is_named_after(rules, name, :marker, stem)
  }
}

// A temporary, a partial or a backup of `stem`, which may be one itself.
pub spec fn is_copy_of(rules: Rules, name: Str, stem: Str) -> Bool {
  claim if result { stem.size < name.size }

  not is_lock_or_marker(rules, name)
    and (is_named_after(rules, name, :temporary, stem)
      or is_named_after(rules, name, :partial, stem)
      or is_named_after(rules, name, :backup, stem))
}

pub spec fn is_leftover_name(rules: Rules, name: Str) -> Bool {
  opaque

  any stem: Text { is_copy_of(rules, name, stem) }
}

// The name is the intended file's own, or that of a leftover of it, at any depth.
pub spec fn leads_to(rules: Rules, name: Str, file: Str) -> Bool {
  decreases name.size
  claim if result { not is_leftover_name(rules, file) }

  if not is_leftover_name(rules, name) { return name == file }
  any stem: Text {
    is_copy_of(rules, name, stem) and leads_to(rules, stem, file)
  }
}

// Of the files that a name leads to, those that the rules can check come first.
pub spec fn is_preferred(rules: Rules, name: Str, file: Str) -> Bool {
  leads_to(rules, name, file)
    and (rules.can_check(file) or every other: Text {
      if leads_to(rules, name, other) { not rules.can_check(other) }
    })
}

// And of those, the ones that exist.
pub spec fn is_likeliest(rules: Rules, listing: [io.Entry], name: Str, file: Str) -> Bool {
  is_preferred(rules, name, file)
    and (is_listed(listing, file) or every other: Text {
      if is_preferred(rules, name, other) { not is_listed(listing, other) }
    })
}

pub spec fn is_listed(listing: [io.Entry], name: Str) -> Bool {
  any entry in listing { entry.name == name }
}

pub spec fn may_be_leftover_of(
  rules: Rules,
  listing: [io.Entry],
  entry: io.Entry,
  file: Str,
) -> Bool {
  entry.stat.kind is :file
    and is_leftover_name(rules, entry.name)
    and is_likeliest(rules, listing, entry.name, file)
}

// A regular file of this name is listed, and it's a leftover of `file` and of no other.
pub spec fn is_leftover_of(rules: Rules, listing: [io.Entry], name: Str, file: Str) -> Bool {
  opaque

  (any entry in listing {
    entry.name == name and may_be_leftover_of(rules, listing, entry, file)
  })
    and every other: Text {
      if is_likeliest(rules, listing, name, other) { other == file }
    }
}

// A leftover is never a lock file or a marker, nor the intended file of any name at all.
pub proof fn leftovers_have_no_other_part(
  rules: Rules,
  listing: [io.Entry],
  name: Text,
  file: Text,
  other: Text,
) {
  require is_leftover_of(rules, listing, name, file)
  claim not is_lock_or_marker(rules, name) and not leads_to(rules, other, name)
}

// A lock that isn't a regular file can't be tried, so it counts as a marker.
pub spec fn is_marker_of(rules: Rules, entry: io.Entry, stem: Str) -> Bool {
  is_named_after(rules, entry.name, :marker, stem)
    or (is_named_after(rules, entry.name, :lock, stem) and entry.stat.kind is not :file)
}

pub spec fn is_lock_file_of(rules: Rules, entry: io.Entry, stem: Str) -> Bool {
  is_named_after(rules, entry.name, :lock, stem) and entry.stat.kind is :file
}
