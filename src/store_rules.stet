// The rules that every change to the stored data has to pass, with a function for each table. They
// check the routes, so they don't use the routes' `Rights`. The functions are inline so that each
// rule is proved of each route.
part of state

fn is_by_admin(tx: Tx) -> Bool { tx.role >= access.admin_role }

// What only staff may change about a section: its standing facts, and their conflicts.
pub fn decided_by_staff(section: Section?) -> List<(Int, Text, List<Int>)> {
  found = section else return []
  found.facts.map((number, fact) => (number, fact.summary, fact.unaware_of))
}

inline fn guard_pharmacies(before: State, after: State, edit tx: Tx) {
  is_allowed = after.pharmacies.all_changes(before.pharmacies, (_, _, _) => is_by_admin(tx))
  kept_allowed = tx.keeps_rule("only an admin lists or renames a pharmacy", is_allowed)
  proved require kept_allowed
}

inline fn guard_assignments(before: State, after: State, edit tx: Tx) {
  is_allowed = after.assignments.all_changes(before.assignments, (member, _, new) => {
    is_by_admin(tx) or (member == tx.user_id and new is none)
  })

  kept_allowed = tx.keeps_rule("only an admin assigns work", is_allowed)
  proved require kept_allowed
}

inline fn guard_sections(before: State, after: State, edit tx: Tx) {
  State { sections, history, reconciliations, withdrawals, .. } = after

  is_allowed = sections.all_changes(before.sections, ((pharmacy, _), was, now) => {
    is_by_admin(tx)
      or before.assignment(tx.user_id).pharmacies.has(pharmacy)
      or decided_by_staff(was) == decided_by_staff(now)
  })

  kept_allowed =
    tx.keeps_rule("only a pharmacy's staff and the admins change its facts", is_allowed)
  proved require kept_allowed

  is_recorded = sections.all_changes(before.sections, (key, _, now) => {
    now is some(section) and history.count_under(key) == section.last_edit
  })

  tx.guard_rule("every edit is in the history", is_recorded)

  is_explained = sections.all_changes(before.sections, ((pharmacy, name), old_row, row) => {
    now = row else return false
    key = (pharmacy, name, now.last_edit)
    made = if before.history.has(key) { none } else { history.get(key)?.content }
    was = old_row else return audit.explains(made, [], Section(), now)
    if now.last_withdrawal == was.last_withdrawal { return audit.explains(made, [], was, now) }

    next = (pharmacy, name, now.last_withdrawal)
    saved = withdrawals.get(next) else return false
    made is none
      and not before.withdrawals.has(next)
      and audit.explains(none, saved.reopened, was, now)
  })

  kept_explained =
    tx.keeps_rule("a section changes only by an edit or a withdrawal on record", is_explained)
  proved require kept_explained

  is_settled = sections.all_changes(before.sections, ((pharmacy, name), old_row, row) => {
    now = row else return false
    was = old_row else return true
    key = (pharmacy, name, before.reconciliations.count_under((pharmacy, name)) + 1)
    recorded = if before.reconciliations.has(key) { none } else { reconciliations.get(key) }
    saved = recorded else return audit.explains_conflicts([], was, now)
    audit.explains_conflicts(saved.facts, was, now)
  })

  kept_settled =
    tx.keeps_rule("a conflict ends only by a replacement or a reconciliation on record", is_settled)
  proved require kept_settled

  is_within_limit = sections.all_changes(before.sections, ((pharmacy, _), _, _) => {
    sections.count_under(pharmacy) <= 50
  })

  tx.guard_rule(
    "a pharmacy has at most 50 sections",
    is_within_limit,
    message: "This pharmacy has too many sections.",
  )
}

inline fn guard_history(before: State, after: State, edit tx: Tx) {
  State { sections, history, .. } = after

  is_allowed = history.all_changes(before.history, ((pharmacy, _, _), _, row) => {
    saved = row else return true
    assignment = before.assignment(tx.user_id)
    is_by_admin(tx)
      or assignment.pharmacies.has(pharmacy)
      or (saved.content.change is not :fact(_) and assignment.writes.has(saved.content.language))
  })

  kept_allowed = tx.keeps_rule("a translator edits only the languages that they write", is_allowed)
  proved require kept_allowed

  is_as_made = history.all_changes(before.history, ((pharmacy, name, revision), _, _) => {
    (before.sections.get((pharmacy, name))?.last_edit else 0) + 1 == revision
      and sections.get((pharmacy, name))?.last_edit == revision
  })

  kept_as_made = tx.keeps_rule("a recorded edit is its section's next", is_as_made)
  proved require kept_as_made

  is_signed = history.all_changes(before.history, (_, _, row) => {
    saved = row else return true
    saved.author == tx.user_id and saved.at == tx.now
  })

  kept_signed = tx.keeps_rule("an edit has its true author and time", is_signed)
  proved require kept_signed

  is_permanent = history.all_old_rows(before.history, _ => false)
  kept_permanent = tx.keeps_rule("the history is never rewritten", is_permanent)
  proved require kept_permanent

  // The rest are about an edit that names an earlier revision.
  names_source = history.all_changes(before.history, ((pharmacy, name, _), _, row) => {
    saved = row else return true
    :translation(translation) = saved.content.change else return true
    before.history.get((pharmacy, name, translation.source_revision)) is some(source)
      and source.content.language == translation.source
  })

  kept_source =
    tx.keeps_rule("a translation's source is the language of its source revision", names_source)
  proved require kept_source

  is_same_text = history.all_changes(before.history, ((pharmacy, name, _), _, row) => {
    saved = row else return true
    :restore(restore) = saved.content.change else return true
    before.history.get((pharmacy, name, restore.from_revision)) is some(earlier)
      and earlier.content.language == saved.content.language
      and earlier.content.text == saved.content.text
  })

  kept_same_text =
    tx.keeps_rule("a restore has the text of the revision that it names", is_same_text)
  proved require kept_same_text

  fits_facts = history.all_changes(before.history, ((pharmacy, name, _), _, row) => {
    saved = row else return true
    :restore(restore) = saved.content.change else return true
    was = before.sections.get((pharmacy, name)) else return false
    before.can_restore(pharmacy, name, was, saved.content.language, restore.from_revision)
  })

  kept_fit = tx.keeps_rule("a restored text fits its version's facts", fits_facts)
  proved require kept_fit
}

// A reconciliation has to end a conflict, so `guard_sections` says who may add one.
inline fn guard_reconciliations(before: State, after: State, edit tx: Tx) {
  State { sections, reconciliations, .. } = after

  is_as_made = reconciliations.all_changes(
    before.reconciliations,
    ((pharmacy, name, place), _, row) => {
      saved = row else return true
      was = before.sections.get((pharmacy, name)) else return false
      now = sections.get((pharmacy, name)) else return false
      place == before.reconciliations.count_under((pharmacy, name)) + 1
        and saved.after == was.last_edit
        and audit.were_reconciled(saved.facts, was, now)
    },
  )

  kept_as_made = tx.keeps_rule("a reconciliation is recorded once, as it was made", is_as_made)
  proved require kept_as_made

  is_signed = reconciliations.all_changes(before.reconciliations, (_, _, row) => {
    saved = row else return true
    saved.author == tx.user_id and saved.at == tx.now
  })

  kept_signed = tx.keeps_rule("a reconciliation has its true author and time", is_signed)
  proved require kept_signed

  is_permanent = reconciliations.all_old_rows(before.reconciliations, _ => false)
  kept_permanent = tx.keeps_rule("a reconciliation is never changed or lost", is_permanent)
  proved require kept_permanent
}

inline fn guard_withdrawals(before: State, after: State, edit tx: Tx) {
  State { sections, withdrawals, .. } = after

  is_allowed = withdrawals.all_changes(before.withdrawals, ((pharmacy, _, _), _, row) => {
    saved = row else return true
    Assignment { pharmacies, reads, writes } = before.assignment(tx.user_id)
    is_by_admin(tx)
      or pharmacies.has(pharmacy)
      or writes.has(saved.content.language)
      or (reads.has(saved.content.language) and not writes.is_empty())
  })

  kept_allowed =
    tx.keeps_rule("a translator withdraws only from a language that they know", is_allowed)
  proved require kept_allowed

  is_as_made = withdrawals.all_changes(before.withdrawals, ((pharmacy, name, number), _, row) => {
    saved = row else return true
    was = before.sections.get((pharmacy, name)) else return false
    now = sections.get((pharmacy, name)) else return false
    provenance = before.provenance(pharmacy, name, was, saved.content.facts)
    number == was.last_withdrawal + 1
      and number == now.last_withdrawal
      and saved.after == was.last_edit
      and audit.reopens_just_the_copies(saved.content, saved.reopened, provenance, was)
  })

  kept_as_made = tx.keeps_rule("a withdrawal is recorded once, with just its copies", is_as_made)
  proved require kept_as_made

  is_signed = withdrawals.all_changes(before.withdrawals, (_, _, row) => {
    saved = row else return true
    saved.author == tx.user_id and saved.at == tx.now
  })

  kept_signed = tx.keeps_rule("a withdrawal has its true author and time", is_signed)
  proved require kept_signed

  is_permanent = withdrawals.all_old_rows(before.withdrawals, _ => false)
  kept_permanent = tx.keeps_rule("a withdrawal is never changed or lost", is_permanent)
  proved require kept_permanent
}
