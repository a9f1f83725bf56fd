// These tests break each rule in `State.rules` on purpose. The routes never do, so nothing else
// would notice if a rule were weakened or removed.
import ./languages { Language }
import ./sections { Change, NewFact, Translation }

const key: (Text, Text) = ("chur", "access")

fn news(take replaces: List<Int> = []) -> Change { :fact(NewFact { summary: "Rampe", replaces }) }

// An edit that starts from the latest text.
fn draft(state: State, language: Language, take change: Change) -> Edit {
  section = state.sections.get(key) else Section()
  Edit { language, base: section.revision(language), text: "Rampe", change }
}

// Changes the section alone, and returns the edit's revision.
fn apply(edit state: State, new: Edit) -> Int {
  var section = state.sections.get(key) else Section()
  section.apply(new) catch _ { panic("the edit is valid") }
  state.sections.put(key, section)
  section.last_edit
}

fn record(edit state: State, revision: Int, author: Str, take content: Edit) {
  state.history.insert(("chur", "access", revision), SavedEdit {
    content,
    author,
    at: Moment.epoch(),
  })
}

fn add_edit(edit state: State, author: Str, language: Language, change: Change) {
  new = draft(state, language, change)
  revision = apply(edit state, new)
  record(edit state, revision, author, new)
}

// Returns the rule that refuses a member this change, if any does. "chief" is an admin, "ann" is on
// the staff of "chur", and "tina" writes German and Italian. Facts 1 and 2 are German, and French
// has translated both, in revision 3.
fn refusal(member: Str, change: fn(edit State)) -> Text? {
  var before = State {}
  before.assignments.put("ann", Assignment { pharmacies: ["chur"] })
  before.assignments.put("bo", Assignment { pharmacies: ["davos"] })
  before.assignments.put("tina", Assignment { reads: [:fr, :rm], writes: [:de, :it] })
  add_edit(edit before, "ann", :de, news())
  add_edit(edit before, "ann", :de, news())
  add_edit(edit before, "ann", :fr, carried(:de, 2, [1, 2]))
  refusal_from(before, member, change)
}

fn refusal_from(before: State, member: Str, change: fn(edit State)) -> Text? {
  role = if member == "chief" { access.admin_role } else { 0 }
  var after = copy before, tx = saved_state.fake_tx(member, Moment.epoch(), role: role)
  change(edit after)
  saved_state.run_rules(before, after, edit tx)
  tx.broken_rule.map(rule => "{rule}")
}

fn carried(source: Language, source_revision: Int, take facts: List<Int>) -> Change {
  :translation(Translation { source, source_revision, facts })
}

fn is_allowed(member: Str, change: fn(edit State)) -> Bool { refusal(member, change) is none }

fn may_edit(member: Str, language: Language, change: Change) -> Bool {
  is_allowed(member, state => add_edit(edit state, member, language, change))
}

test "only an admin lists or renames a pharmacy" {
  pharmacy = Pharmacy { name: "Steinbock", address: "Chur" }
  expect is_allowed("chief", state => state.pharmacies.put("chur", pharmacy))
  expect not is_allowed("ann", state => state.pharmacies.put("chur", pharmacy))
}

test "only an admin assigns work, though a member who leaves takes theirs away" {
  translator = Assignment { writes: [:rm] }
  expect is_allowed("chief", state => state.assignments.put("ann", translator))
  expect not is_allowed("ann", state => state.assignments.put("ann", translator))
  expect is_allowed("ann", state => state.assignments.remove("ann"))
  expect not is_allowed("bo", state => state.assignments.remove("ann"))
}

test "only a pharmacy's staff and the admins change its facts" {
  expect may_edit(each("chief", "ann"), :de, news())
  expect not may_edit(each("bo", "tina", "stranger"), :de, news())
}

test "a translator edits only the languages that they write" {
  expect may_edit("tina", :de, :wording) and may_edit("tina", :it, carried(:de, 2, [1]))

  (language, change) = each((Language.fr, Change.wording), (Language.rm, carried(:de, 2, [1])))
  expect may_edit(each("chief", "ann"), language, change)
  expect not may_edit(each("tina", "bo", "stranger", ""), language, change)
}

test "an edit has its true author and time" {
  expect not is_allowed("chief", state => add_edit(edit state, "ann", :de, :wording))
  expect not is_allowed("chief", state => {
    add_edit(edit state, "chief", :de, :wording)
    _ = state.history.update(("chur", "access", 4), saved => { saved.at += 1h })
  })
}

// German had fact 1 by revision 3, so the section itself accepts each of these.
test "a translation's source is the language of its source revision" {
  expect may_edit("ann", :it, carried(:fr, 3, [1]))
  expect not may_edit("ann", :it, carried(:de, each(3, 4, 99), [1]))
}

test "not even an admin loses or rewrites an edit" {
  expect not is_allowed("chief", state => state.sections.remove(key))
  expect not is_allowed("chief", state => state.sections.put(key, Section()))
  expect not is_allowed("chief", state => {
    _ = state.history.update(("chur", "access", 1), saved => { saved.author = "bo" })
  })
}

fn breaks(rule: Str, change: fn(edit State)) -> Bool {
  refusal("chief", change) is some(broken) and broken.contains(rule)
}

fn is_unexplained(change: fn(edit State)) -> Bool { breaks("only by an edit on record", change) }

// Makes one edit, and records another in its place.
fn misrecord(edit state: State, language: Language, made: Change, falsify: fn(edit Edit)) {
  var new = draft(state, language, made)
  revision = apply(edit state, new)
  falsify(edit new)
  record(edit state, revision, "chief", new)
}

test "no edit is made without being recorded, or recorded without being made" {
  expect breaks("every edit is in the history", state => {
    _ = apply(edit state, draft(state, :de, :wording))
  })

  revision = each(0, 4, 5)
  expect breaks(
    "a recorded edit",
    state => record(edit state, revision, "chief", draft(state, :de, :wording)),
  )
}

test "a text changes only by an edit on record" {
  expect is_unexplained(state => misrecord(edit state, :de, :wording, new => { new.text = "Lift" }))

  expect is_unexplained(state => misrecord(edit state, :de, :wording, new => { new.base = 1 }))
  expect is_unexplained(state => misrecord(edit state, :de, :wording, new => {
    new.language = :fr
    new.base = 3
  }))
}

test "a fact begins or ends only by an edit on record" {
  other = each(Change.wording, news(replaces: [1]), Change.fact(NewFact { summary: "Lift" }))
  expect is_unexplained(state => misrecord(edit state, :de, news(), new => { new.change = other }))

  expect is_unexplained(state => misrecord(edit state, :de, other, new => { new.change = news() }))
}

test "a credit changes only by an edit on record" {
  (one, both) = (carried(:de, 2, [1]), carried(:de, 2, [1, 2]))
  expect is_unexplained(state => misrecord(edit state, :it, both, new => { new.change = one }))
  expect is_unexplained(state => misrecord(edit state, :it, one, new => { new.change = both }))
}

// Puts in a section that has as many edits, and differs only in its last.
fn swap_section(edit state: State, text: texts.Prose, facts: List<Int>) {
  var other = State {}
  for _ in 0..2 { add_edit(edit other, "ann", :de, news()) }
  _ = apply(edit other, Edit { language: :fr, base: 0, text, change: carried(:de, 2, facts) })
  state.sections.put(key, other.sections.get(key) else panic("it was just made"))
}

test "a section can't be swapped for another with as many edits" {
  expect is_allowed("chief", state => swap_section(edit state, "Rampe", [1, 2]))
  expect is_unexplained(state => swap_section(edit state, "Escalier", [1, 2]))
  expect is_unexplained(state => swap_section(edit state, "Rampe", [1]))
}

// Both end with the same texts, fact and credits, but French states fact 1 in one and 2 in the
// other.
test "what a version states changes only with an edit" {
  var before = State {}, other = State {}
  add_edit(edit before, "ann", :de, news())
  add_edit(edit before, "ann", :fr, carried(:de, 1, [1]))
  add_edit(edit before, "ann", :de, news(replaces: [1]))

  add_edit(edit other, "ann", :de, news())
  add_edit(edit other, "ann", :fr, news())
  add_edit(edit other, "ann", :de, news(replaces: [1, 2]))

  swapped = other.sections.get(key) else panic("it was just made")
  broken = refusal_from(before, "chief", state => state.sections.put(key, swapped))
  expect broken is some(rule) and rule.contains("only by an edit on record")
}

// German states fact 1, French fact 2 and Italian fact 3, so each is in conflict with the others.
fn disputed_state() -> State {
  var state = State {}
  state.assignments.put("ann", Assignment { pharmacies: ["chur"] })
  for language in [Language.de, :fr, :it] { add_edit(edit state, "ann", language, news()) }
  state
}

// Changes the section alone.
fn settle(edit state: State, facts: [Int]) {
  _ = state.sections.update(key, section => {
    section.reconcile(facts) catch _ { panic("the reconciliation is valid") }
  })
}

test "not even staff end a conflict without a record" {
  expect refusal_from(disputed_state(), each("ann", "chief"), state => settle(edit state, [2, 1]))
    is not none
}
