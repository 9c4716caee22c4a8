// These tests break each rule in `State.rules` on purpose. The routes never do, so nothing else
// would notice if a rule were weakened or removed.

// Returns the name of the rule that stops `user` from making this edit. Only Rae is a ranger.
fn broken_rule(user: Str, make_edit: fn(edit State)) -> Text? {
  var before = State {}
  before.sites.put("pine", Site { campground: "Pine", name: "1" })
  var after = copy before
  var tx = saved_state.fake_tx(user, Moment.epoch(), if user == "rae" { ranger_role } else { 0 })
  make_edit(edit after)
  saved_state.run_rules(before, after, edit tx)
  tx.broken_rule.map(broken => "{broken.text()}")
}

test "only rangers change sites" {
  expect broken_rule("rae", state => state.sites.remove("pine")) is none
  expect broken_rule("ann", state => state.sites.remove("pine")) == "only rangers change sites"
}
