// These tests break each rule in `State.rules` on purpose. The routes never do, so nothing else
// would notice if a rule were weakened or removed.
import ./sections { Change, NewFact }

const key: (Text, Text) = ("chur", "access")

fn add_edit(edit state: State, change: Change) {
  var section = state.sections.get(key) else Section()
  content = Edit { language: :de, base: section.revision(:de), text: "Rampe", change }
  section.apply(content) catch _ { panic("the edit is valid") }
  state.history.insert(("chur", "access", section.last_edit), SavedEdit {
    content,
    author: "ann",
    at: Moment.epoch(),
  })

  state.sections.put(key, section)
}

// Returns whether the rules let a member make this change. "chief" is an admin, and "ann" is on
// the staff of "chur".
fn is_allowed(member: Str, change: fn(edit State)) -> Bool {
  var before = State {}
  before.assignments.put("ann", Assignment { pharmacies: ["chur"] })
  add_edit(edit before, :fact(NewFact { summary: "Rampe" }))
  role = if member == "chief" { access.admin_role } else { 0 }
  var after = copy before, tx = saved_state.fake_tx(member, Moment.epoch(), role: role)
  change(edit after)
  saved_state.run_rules(before, after, edit tx)
  tx.broken_rule is none
}

test "only an admin lists or renames a pharmacy" {
  pharmacy = Pharmacy { name: "Steinbock", address: "Chur" }
  expect is_allowed("chief", state => state.pharmacies.put("chur", pharmacy))
  expect not is_allowed("ann", state => state.pharmacies.put("chur", pharmacy))
}

test "only an admin assigns work, though a member who leaves takes theirs away" {
  translator = Assignment { writes: [:rm] }
  expect is_allowed("chief", state => state.assignments.put("ann", translator))
  expect not is_allowed("ann", state => state.assignments.put("ann", translator))
  expect is_allowed("ann", state => state.assignments.remove("ann"))
  expect not is_allowed("bo", state => state.assignments.remove("ann"))
}

test "only a pharmacy's staff and the admins change its facts" {
  news = Change.fact(NewFact { summary: "Lift" })
  expect is_allowed(each("chief", "ann"), state => add_edit(edit state, news))
  expect not is_allowed("bo", state => add_edit(edit state, news))
  expect is_allowed("bo", state => add_edit(edit state, :wording))
}

test "not even an admin loses or rewrites an edit" {
  expect not is_allowed("chief", state => state.sections.remove(key))
  expect not is_allowed("chief", state => state.sections.put(key, Section()))
  expect not is_allowed("chief", state => {
    _ = state.history.update(("chur", "access", 1), saved => { saved.author = "bo" })
  })
}
