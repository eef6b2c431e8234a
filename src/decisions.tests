test "the only version of a missing file is restored, whatever fragments lie beside it" {
  expect fates(
    [:fragment("json"), :version, :covered("b")],
    [none, none, "b"],
    :missing,
    has_waiting: false,
  ) == [:set_aside(:incomplete("json")), :restore, :delete("b")]
}

test "a covered leftover is deleted in favor of its keeper, and left if it has none" {
  expect fates([:covered("b"), :covered("b")], ["c", none], :missing, has_waiting: false)
    == [:delete("c"), :leave("b")]
}

test "a version that may not be the one that's wanted is left to a person" {
  expect fates([:version, :version], [none, none], :missing, has_waiting: false)
    == [:set_aside(:rival_versions), :set_aside(:rival_versions)]
  expect fates([:version], [none], :missing, has_waiting: true) == [:set_aside(:others_are_waiting)]
}

test "a version never replaces a file that's there" {
  expect fates([:version], [none], :complete, has_waiting: false)
    == [:set_aside(:differs_from_original)]
  expect fates([:version], [none], :incomplete("json"), has_waiting: false)
    == [:set_aside(:original_is_incomplete)]
}
