// These tests break each of the store's rules on purpose. The routes never do, so nothing else
// would notice if a rule were weakened or removed.
import ./languages { Language }
import ./sections { Change, NewFact, Restore, Translation }

const key: (Text, Text) = ("chur", "access")

fn news(take replaces: List<Int> = []) -> Change { :fact(NewFact { summary: "Rampe", replaces }) }

// An edit that starts from the latest text.
fn draft(state: State, language: Language, take change: Change) -> Edit {
  section = state.sections.get(key) else Section()
  Edit { language, base: section.revision(language), text: "Rampe", change }
}

// Changes the section alone, and returns the edit's revision.
fn apply(edit state: State, new: Edit) -> Int {
  var section = state.sections.get(key) else Section()
  section.apply(new) catch _ { panic("the edit is valid") }
  state.sections.put(key, section)
  section.last_edit
}

fn record(edit state: State, revision: Int, author: Str, take content: Edit) {
  state.history.insert(("chur", "access", revision), SavedEdit {
    content,
    author,
    at: Moment.epoch(),
  })
}

fn add_edit(edit state: State, author: Str, language: Language, change: Change) {
  new = draft(state, language, change)
  revision = apply(edit state, new)
  record(edit state, revision, author, new)
}

// Returns the rule that refuses a member this change, if any does. "chief" is an admin, "ann" is on
// the staff of "chur", and "tina" writes German and Italian. Facts 1 and 2 are German, and French
// has translated both, in revision 3.
fn broken_rule(member: Str, change: fn(edit State)) -> Text? {
  var before = State {}
  before.assignments.put("ann", Assignment { pharmacies: ["chur"] })
  before.assignments.put("bo", Assignment { pharmacies: ["davos"] })
  before.assignments.put("tina", Assignment { reads: [:fr, :rm], writes: [:de, :it] })
  add_edit(edit before, "ann", :de, news())
  add_edit(edit before, "ann", :de, news())
  add_edit(edit before, "ann", :fr, carried(:de, 2, [1, 2]))
  broken_rule_from(before, member, change)
}

fn broken_rule_from(before: State, member: Str, change: fn(edit State)) -> Text? {
  role = if member == "chief" { access.admin_role } else { 0 }
  var after = copy before, tx = saved_state.fake_tx(member, Moment.epoch(), role: role)
  change(edit after)
  saved_state.run_rules(before, after, edit tx)
  tx.broken_rule.map(rule => "{rule}")
}

fn carried(source: Language, source_revision: Int, take facts: List<Int>) -> Change {
  :translation(Translation { source, source_revision, facts })
}

fn is_allowed(member: Str, change: fn(edit State)) -> Bool { broken_rule(member, change) is none }

fn may_edit(member: Str, language: Language, change: Change) -> Bool {
  is_allowed(member, state => add_edit(edit state, member, language, change))
}

test "only an admin lists or renames a pharmacy" {
  pharmacy = Pharmacy { name: "Steinbock", address: "Chur" }
  expect is_allowed("chief", state => state.pharmacies.put("chur", pharmacy))
  expect not is_allowed("ann", state => state.pharmacies.put("chur", pharmacy))
}

test "only an admin assigns work, though a member who leaves takes theirs away" {
  translator = Assignment { writes: [:rm] }
  expect is_allowed("chief", state => state.assignments.put("ann", translator))
  expect not is_allowed("ann", state => state.assignments.put("ann", translator))
  expect is_allowed("ann", state => state.assignments.remove("ann"))
  expect not is_allowed("bo", state => state.assignments.remove("ann"))
}

test "only a pharmacy's staff and the admins change its facts" {
  expect may_edit(each("chief", "ann"), :de, news())
  expect not may_edit(each("bo", "tina", "stranger"), :de, news())
}

test "a translator edits only the languages that they write" {
  expect may_edit("tina", :de, :wording) and may_edit("tina", :it, carried(:de, 2, [1]))

  (language, change) = each((Language.fr, Change.wording), (Language.rm, carried(:de, 2, [1])))
  expect may_edit(each("chief", "ann"), language, change)
  expect not may_edit(each("tina", "bo", "stranger", ""), language, change)
}

test "an edit has its true author and time" {
  expect not is_allowed("chief", state => add_edit(edit state, "ann", :de, :wording))
  expect not is_allowed("chief", state => {
    add_edit(edit state, "chief", :de, :wording)
    _ = state.history.update(("chur", "access", 4), saved => { saved.at += 1h })
  })
}

// German had fact 1 by revision 3, so the section itself accepts each of these.
test "a translation's source is the language of its source revision" {
  expect may_edit("ann", :it, carried(:fr, 3, [1]))
  expect not may_edit("ann", :it, carried(:de, each(3, 4, 99), [1]))
}

test "not even an admin loses or rewrites an edit" {
  expect not is_allowed("chief", state => state.sections.remove(key))
  expect not is_allowed("chief", state => state.sections.put(key, Section()))
  expect not is_allowed("chief", state => {
    _ = state.history.update(("chur", "access", 1), saved => { saved.author = "bo" })
  })
}

fn breaks(rule: Str, change: fn(edit State)) -> Bool {
  broken_rule("chief", change) is some(broken) and broken.contains(rule)
}

fn is_unexplained(change: fn(edit State)) -> Bool {
  breaks("only by an edit or a withdrawal", change)
}

fn restored(from_revision: Int) -> Change { :restore(Restore { from_revision }) }

test "a restore has the very text of one of its version's revisions" {
  expect may_edit("tina", :de, restored(2)) and not may_edit("tina", :fr, restored(3))
  expect breaks("the revision that it names", state => {
    add_edit(edit state, "chief", :de, restored(each(0, 3, 4, 99)))
  })

  expect breaks("the revision that it names", state => {
    new = Edit { ..draft(state, :de, restored(2)), text: "Rampe " }
    revision = apply(edit state, new)
    record(edit state, revision, "chief", new)
  })
}

test "not even an admin restores a text that doesn't fit its version's facts" {
  expect breaks("fits its version", state => add_edit(edit state, "chief", :de, restored(1)))

  // German includes nothing now, but has dropped fact 1.
  var before = State {}
  before.assignments.put("ann", Assignment { pharmacies: ["chur"] })
  add_edit(edit before, "ann", :de, news())
  add_edit(edit before, "ann", :de, news(replaces: [1]))
  add_edit(edit before, "ann", :fr, news(replaces: [2]))
  expect staff_break("fits its version", before, state => {
    add_edit(edit state, "ann", :de, restored(1))
  })
}

// Makes one edit, and records another in its place.
fn misrecord(edit state: State, language: Language, made: Change, falsify: fn(edit Edit)) {
  var new = draft(state, language, made)
  revision = apply(edit state, new)
  falsify(edit new)
  record(edit state, revision, "chief", new)
}

test "no edit is made without being recorded, or recorded without being made" {
  expect breaks("every edit is in the history", state => {
    _ = apply(edit state, draft(state, :de, :wording))
  })

  revision = each(0, 4, 5)
  expect breaks(
    "a recorded edit",
    state => record(edit state, revision, "chief", draft(state, :de, :wording)),
  )
}

test "a text changes only by an edit on record" {
  expect is_unexplained(state => misrecord(edit state, :de, :wording, new => { new.text = "Lift" }))

  expect is_unexplained(state => misrecord(edit state, :de, :wording, new => { new.base = 1 }))
  expect is_unexplained(state => misrecord(edit state, :de, :wording, new => {
    new.language = :fr
    new.base = 3
  }))
}

test "a fact begins or ends only by an edit on record" {
  other = each(Change.wording, news(replaces: [1]), Change.fact(NewFact { summary: "Lift" }))
  expect is_unexplained(state => misrecord(edit state, :de, news(), new => { new.change = other }))

  expect is_unexplained(state => misrecord(edit state, :de, other, new => { new.change = news() }))
}

test "a credit changes only by an edit on record" {
  (one, both) = (carried(:de, 2, [1]), carried(:de, 2, [1, 2]))
  expect is_unexplained(state => misrecord(edit state, :it, both, new => { new.change = one }))
  expect is_unexplained(state => misrecord(edit state, :it, one, new => { new.change = both }))
}

// Puts in a section that has as many edits, and differs only in its last.
fn swap_section(edit state: State, text: texts.Prose, facts: List<Int>) {
  var other = State {}
  for _ in 0..2 { add_edit(edit other, "ann", :de, news()) }
  _ = apply(edit other, Edit { language: :fr, base: 0, text, change: carried(:de, 2, facts) })
  state.sections.put(key, other.sections.get(key) else panic("it was just made"))
}

test "a section can't be swapped for another with as many edits" {
  expect is_allowed("chief", state => swap_section(edit state, "Rampe", [1, 2]))
  expect is_unexplained(state => swap_section(edit state, "Escalier", [1, 2]))
  expect is_unexplained(state => swap_section(edit state, "Rampe", [1]))
}

// Both end with the same texts, fact and credits, but French states fact 1 in one and 2 in the
// other.
test "what a version states changes only with an edit" {
  var before = State {}, other = State {}
  add_edit(edit before, "ann", :de, news())
  add_edit(edit before, "ann", :fr, carried(:de, 1, [1]))
  add_edit(edit before, "ann", :de, news(replaces: [1]))

  add_edit(edit other, "ann", :de, news())
  add_edit(edit other, "ann", :fr, news())
  add_edit(edit other, "ann", :de, news(replaces: [1, 2]))

  swapped = other.sections.get(key) else panic("it was just made")
  broken = broken_rule_from(before, "chief", state => state.sections.put(key, swapped))
  expect broken is some(rule) and rule.contains("only by an edit or a withdrawal")
}

// German states fact 1, French fact 2 and Italian fact 3, so each is in conflict with the others.
fn disputed_state() -> State {
  var state = State {}
  state.assignments.put("ann", Assignment { pharmacies: ["chur"] })
  for language in [Language.de, :fr, :it] { add_edit(edit state, "ann", language, news()) }
  state
}

// Changes the section alone.
fn settle(edit state: State, facts: [Int]) {
  _ = state.sections.update(key, section => {
    section.reconcile(facts) catch _ { panic("the reconciliation is valid") }
  })
}

test "not even staff end a conflict without a record" {
  broken =
    broken_rule_from(disputed_state(), each("ann", "chief"), state => settle(edit state, [2, 1]))
  expect broken is some(rule) and rule.contains("a conflict ends only")
}

fn record_of(take facts: List<Int>, author: Str = "ann") -> SavedReconciliation {
  SavedReconciliation { facts, after: 3, author, at: Moment.epoch() }
}

// Settles these facts, and records something that may differ.
fn reconcile(edit state: State, facts: [Int], take saved: SavedReconciliation, place: Int = 1) {
  settle(edit state, facts)
  state.reconciliations.put(("chur", "access", place), saved)
}

fn staff_break(rule: Str, before: State, change: fn(edit State)) -> Bool {
  broken_rule_from(before, "ann", change) is some(broken) and broken.contains(rule)
}

test "only a pharmacy's staff and the admins reconcile" {
  (member, is_staff) = each(("ann", true), ("chief", true), ("stranger", false), ("", false))
  broken = broken_rule_from(disputed_state(), member, state => {
    reconcile(edit state, [2, 1], record_of([1, 2], member))
  })

  expect (broken is none) == is_staff
}

test "no edit clears a conflict on the side, even one that it has just started" {
  (change, facts) = each(
    (Change.wording, [1, 2]),
    (carried(:fr, 2, [2]), [1, 2]),
    (news(replaces: [3]), [1, 2]),
    (news(), [2, 4]),
  )

  before = disputed_state()
  expect broken_rule_from(before, "ann", state => add_edit(edit state, "ann", :de, change)) is none
  expect staff_break("a conflict ends only", before, state => {
    add_edit(edit state, "ann", :de, change)
    settle(edit state, facts)
  })
}

test "a reconciliation ends just the conflicts that its record names" {
  choices: List<List<Int>> = [[1, 2], [1, 3], [2, 3], [1, 2, 3]]
  (made, recorded) = (each(choices), each(choices))
  is_refused = staff_break("a conflict ends only", disputed_state(), state => {
    reconcile(edit state, made, record_of(recorded))
  })

  expect is_refused == (made != recorded)
}

test "a reconciliation's record is true" {
  honest = record_of([1, 2])
  (rule, saved, place) = each(
    ("true author and time", record_of([1, 2], "chief"), 1),
    ("true author and time", SavedReconciliation { ..honest, at: honest.at + 1h }, 1),
    ("as it was made", SavedReconciliation { ..honest, after: 2 }, 1),
    ("as it was made", record_of([1, 2, 99]), 1),
    ("a conflict ends only", honest, 2),
  )

  expect staff_break(rule, disputed_state(), state => reconcile(edit state, [1, 2], saved, place))
}

test "a reconciliation isn't recorded twice, rewritten, lost or undone" {
  var before = disputed_state()
  reconcile(edit before, [1, 2], record_of([1, 2]))

  expect staff_break("recorded once", before, state => {
    state.reconciliations.put(("chur", "access", 2), record_of([1, 2]))
  })

  expect staff_break("never changed or lost", before, state => {
    state.reconciliations.remove(("chur", "access", 1))
  })

  expect broken_rule_from(before, "ann", state => reconcile(edit state, [1, 3], record_of([1, 3])))
    is not none

  unsettled = disputed_state().sections.get(key) else panic("it was just made")
  expect staff_break("a conflict ends only", before, state => state.sections.put(key, unsettled))
}

// German states facts 1 and 2, and French translates both (3). Italian takes 1 from French (4), and
// 2 from German (5). Romansh takes 1 from Italian (6).
fn copied_state() -> State {
  var state = State {}
  state.assignments.put("ann", Assignment { pharmacies: ["chur"] })
  state.assignments.put("bo", Assignment { pharmacies: ["davos"], reads: [:fr] })
  state.assignments.put("reader", Assignment { reads: [:fr], writes: [:de] })
  state.assignments.put("writer", Assignment { writes: [:fr] })
  state.assignments.put("tina", Assignment { reads: [:de], writes: [:it, :rm] })
  for _ in 0..2 { add_edit(edit state, "ann", :de, news()) }
  add_edit(edit state, "ann", :fr, carried(:de, 2, [1, 2]))
  add_edit(edit state, "ann", :it, carried(:fr, 3, [1]))
  add_edit(edit state, "ann", :it, carried(:de, 2, [2]))
  add_edit(edit state, "ann", :rm, carried(:it, 5, [1]))
  state
}

const true_provenance: List<(Int, Language)> = [(3, :de), (4, :fr), (5, :de), (6, :it)]

// Withdraws facts from French in the section alone, and returns the record that should go with
// that.
fn reopen(
  edit state: State,
  facts: List<Int>,
  author: Str = "ann",
  provenance: List<(Int, Language)> = true_provenance,
) -> SavedWithdrawal {
  var section = state.sections.get(key) else panic("it has been made")
  content = Withdrawal { language: :fr, base: 3, facts, reason: "19 h" }
  reopened = section.withdraw(content, Map.of_pairs(provenance)) catch _ { panic("it's valid") }
  state.sections.put(key, section)
  SavedWithdrawal { content, reopened, after: 6, author, at: Moment.epoch() }
}

fn file(edit state: State, take saved: SavedWithdrawal, number: Int = 1) {
  state.withdrawals.put(("chur", "access", number), saved)
}

test "only staff, admins, and translators who read or write a language withdraw from it" {
  member = each("chief", "ann", "reader", "writer", "tina", "bo", "stranger", "")
  broken = broken_rule_from(copied_state(), member, state => {
    saved = reopen(edit state, [1, 2], member)
    file(edit state, saved)
  })

  expect (broken is none) == ["chief", "ann", "reader", "writer"].has(member)
}

test "no version loses a fact without a record" {
  expect staff_break("a withdrawal on record", copied_state(), state => {
    _ = reopen(edit state, [1])
  })
}

test "a withdrawal that misses a copy, or takes more than the copies, is refused" {
  wrong = each((4, Language.de), (5, Language.fr), (6, Language.de))
  expect staff_break("just its copies", copied_state(), state => {
    saved = reopen(edit state, [1, 2], provenance: true_provenance + [wrong])
    file(edit state, saved)
  })
}

test "a withdrawal's record is true" {
  var other = copied_state()
  honest = reopen(edit other, [1])
  content = honest.content
  (rule, saved, number) = each(
    ("true author and time", SavedWithdrawal { ..honest, author: "chief" }, 1),
    ("true author and time", SavedWithdrawal { ..honest, at: honest.at + 1h }, 1),
    ("recorded once", SavedWithdrawal { ..honest, after: 5 }, 1),
    ("recorded once", SavedWithdrawal { ..honest, content: Withdrawal { ..content, base: 2 } }, 1),
    (
      "recorded once",
      SavedWithdrawal { ..honest, content: Withdrawal { ..content, facts: [2] } },
      1,
    ),
    (
      "a withdrawal on record",
      SavedWithdrawal { ..honest, reopened: copy honest.reopened[..2] },
      1,
    ),
    ("a withdrawal on record", honest, 2),
  )

  expect staff_break(rule, copied_state(), state => {
    _ = reopen(edit state, [1])
    file(edit state, saved, number)
  })
}

test "a withdrawal isn't recorded twice, rewritten, lost or undone" {
  var before = copied_state()
  saved = reopen(edit before, [1])
  file(edit before, saved)

  expect staff_break("recorded once", before, state => file(edit state, saved, 2))
  expect staff_break("never changed or lost", before, state => {
    state.withdrawals.remove(("chur", "access", 1))
  })

  reworded = SavedWithdrawal { ..saved, content: Withdrawal { ..saved.content, reason: "9 h" } }
  expect broken_rule_from(before, "ann", state => file(edit state, reworded)) is not none

  untouched = copied_state().sections.get(key) else panic("it was just made")
  expect staff_break("a withdrawal on record", before, state => state.sections.put(key, untouched))
}

test "a withdrawal comes with no edit" {
  expect staff_break("an edit or a withdrawal on record", copied_state(), state => {
    saved = reopen(edit state, [1])
    file(edit state, saved)
    add_edit(edit state, "ann", :de, :wording)
  })
}
