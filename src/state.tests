// These tests break each rule in `State.rules` on purpose. The routes never do, so nothing else
// would notice if a rule were weakened or removed.

// Returns whether the rules let a member make this change. "chief" is an admin, and "ann" is on
// the staff of "chur".
fn is_allowed(member: Str, change: fn(edit State)) -> Bool {
  var before = State {}
  before.assignments.put("ann", Assignment { pharmacies: ["chur"] })
  role = if member == "chief" { access.admin_role } else { 0 }
  var after = copy before, tx = saved_state.fake_tx(member, Moment.epoch(), role: role)
  change(edit after)
  saved_state.run_rules(before, after, edit tx)
  tx.broken_rule is none
}

test "only an admin lists or renames a pharmacy" {
  pharmacy = Pharmacy { name: "Steinbock", address: "Chur" }
  expect is_allowed("chief", state => state.pharmacies.put("chur", pharmacy))
  expect not is_allowed("ann", state => state.pharmacies.put("chur", pharmacy))
}

test "only an admin assigns work, though a member who leaves takes theirs away" {
  translator = Assignment { writes: [:rm] }
  expect is_allowed("chief", state => state.assignments.put("ann", translator))
  expect not is_allowed("ann", state => state.assignments.put("ann", translator))
  expect is_allowed("ann", state => state.assignments.remove("ann"))
  expect not is_allowed("bo", state => state.assignments.remove("ann"))
}
