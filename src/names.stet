// What the rules make of a file's name, as README.md describes it. Only claims use this.
import io
import ./rule_file { Role, Rules }

// Some application gives this name to a file that has this role for `stem`.
pub spec fn is_named_after(rules: Rules, name: Str, role: Role, stem: Str) -> Bool {
  claim if result { stem.size < name.size }

  stem != "."
    and stem != ".."
    and any naming in rules.namings { naming.role == role and naming.pattern.fits(name, stem) }
}

pub spec fn is_lock_or_marker(rules: Rules, name: Str) -> Bool {
  any stem: Text {
    is_named_after(rules, name, :lock, stem) or is_named_after(rules, name, :marker, stem)
  }
}

// A temporary, a partial or a backup of `stem`, which may be one itself.
pub spec fn is_copy_of(rules: Rules, name: Str, stem: Str) -> Bool {
  claim if result { stem.size < name.size }

  not is_lock_or_marker(rules, name)
    and (is_named_after(rules, name, :temporary, stem)
      or is_named_after(rules, name, :partial, stem)
      or is_named_after(rules, name, :backup, stem))
}

pub spec fn is_leftover_name(rules: Rules, name: Str) -> Bool {
  any stem: Text { is_copy_of(rules, name, stem) }
}

// The name is the intended file's own, or that of a leftover of it, at any depth.
pub spec fn leads_to(rules: Rules, name: Str, file: Str) -> Bool {
  decreases name.size

  if not is_leftover_name(rules, name) { return name == file }
  any stem: Text {
    is_copy_of(rules, name, stem) and leads_to(rules, stem, file)
  }
}

// Of the files that a name leads to, those that the rules can check come first.
pub spec fn is_preferred(rules: Rules, name: Str, file: Str) -> Bool {
  leads_to(rules, name, file)
    and (rules.can_check(file) or every other: Text {
      if leads_to(rules, name, other) { not rules.can_check(other) }
    })
}

// And of those, the ones that exist.
pub spec fn is_likeliest(rules: Rules, listing: [io.Entry], name: Str, file: Str) -> Bool {
  is_preferred(rules, name, file)
    and (is_listed(listing, file) or every other: Text {
      if is_preferred(rules, name, other) { not is_listed(listing, other) }
    })
}

pub spec fn is_listed(listing: [io.Entry], name: Str) -> Bool {
  any entry in listing { entry.name == name }
}
