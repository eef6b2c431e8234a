// What the user has asked for, which is the same in every folder.
import ./rule_file { Rules }

pub type Mode = preview | apply | list_waiting

pub data Run {
  rules: read Rules,
  mode: Mode,
  cutoff: Moment?,  // a leftover that was modified after this is recent
}
