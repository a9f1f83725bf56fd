// The stored data, and the rules that every change to it has to pass.
import json { Json }
import server/saved_state { Tx }
import server/store
import ./access { Assignment, Rights }
import ./audit
import ./languages { Language, per_language }
import ./sections {
  Edit, Reopened, Section, Sources, Translation, Withdrawal, drops, edit_at, has_corrected,
  has_taken_in, replaces, replaces_only_earlier_facts, still_states, takes_in_only_past_facts,
  withdrawal_at, written_at,
}
import ./texts { Line }

part history_readers, restore_fit, restore_warnings, validity

// A pharmacy's name and address are the same in every language.
pub data Pharmacy { name: Line, address: Line }

pub data SavedEdit { content: Edit, author: Text, at: Moment }

// `facts` are in ascending order, and `after` was the section's latest revision at the time.
pub data SavedReconciliation { facts: List<Int>, after: Int, author: Text, at: Moment }

// Its facts are in ascending order, and `after` was the section's latest revision at the time.
pub data SavedWithdrawal {
  content: Withdrawal,
  reopened: List<Reopened>,
  after: Int,
  author: Text,
  at: Moment,
}

pub type State {
  pub pharmacies: store.Table<Text, Pharmacy> = store.Table(),
  // By member.
  pub assignments: store.Table<Text, Assignment> = store.Table(),
  // By pharmacy and section name.
  pub sections: store.Table<(Text, Text), Section> = store.Table(),
  // By pharmacy, section name and revision.
  pub history: store.Table<(Text, Text, Int), SavedEdit> = store.Table(),
  // By pharmacy, section name and place in that section's list, from 1. Earlier releases kept none.
  pub reconciliations: store.Table<(Text, Text, Int), SavedReconciliation> = store.Table(),
  // By pharmacy, section name and the withdrawal's number.
  pub withdrawals: store.Table<(Text, Text, Int), SavedWithdrawal> = store.Table(),
}

pub State is store.Tables

pub const database = saved_state.Database<State>.new()

// A member has nothing to do until an admin says so.
pub fn State.assignment(self, member: Str) -> Assignment {
  @assignments.get(member) else Assignment {}
}

pub fn State.rights(self, member: Str, role: Int) -> Rights {
  Rights { is_admin: role >= access.admin_role, assignment: @assignment(member) }
}

// Saves a section along with its latest edit.
pub inline fn State.save_edit(
  edit self,
  pharmacy: Str,
  name: Str,
  take section: Section,
  take saved: SavedEdit,
) {
  spec was = (old @sections).row((pharmacy, name)) else Section()
  claim if (old self).is_valid()
      and (old section).continues(was, (old saved).content)
      and (old section).is_credited_for(was, (old saved).content) {
    @is_valid()
  } by {
    edit_keeps_validity(old self, self, pharmacy, name)
  }

  @history.insert((pharmacy, name, section.last_edit), saved)
  @sections.put((pharmacy, name), section)
}

// Saves a section along with its latest withdrawal.
pub inline fn State.save_withdrawal(
  edit self,
  pharmacy: Str,
  name: Str,
  take section: Section,
  take saved: SavedWithdrawal,
) {
  claim every sources: Sources {
    if (old self).is_valid()
        and (old self).has_sources(pharmacy, name, sources)
        and (old @sections).row((pharmacy, name)) is some(was)
        and (old section).is_reopened_by(was, (old saved).content, sources, (old saved).reopened) {
      @is_valid()
    }
  } by {
    withdrawal_keeps_validity(old self, self, pharmacy, name, sources)
  }

  @withdrawals.insert((pharmacy, name, section.last_withdrawal), saved)
  @sections.put((pharmacy, name), section)
}

// The library calls this as the member who was removed.
pub fn State.remove_member(edit self, edit tx: Tx, _member: Str) { @assignments.remove(tx.user_id) }

// What only staff may change about a section: its standing facts, and their conflicts.
pub fn decided_by_staff(section: Section?) -> List<(Int, Text, List<Int>)> {
  found = section else return []
  found.facts.map((number, fact) => (number, fact.summary, fact.unaware_of))
}

pub State is saved_state.Stored {
  keeps_members = true

  fn rules(before: State, after: State, edit tx: Tx) {
    // A new table won't compile until it's listed here.
    State { pharmacies, assignments, sections, history, reconciliations, withdrawals } = after

    is_admin = tx.role >= access.admin_role
    listed_by_admin = pharmacies.all_changes(before.pharmacies, (_, _, _) => is_admin)
    kept_listed_by_admin =
      tx.keeps_rule("only an admin lists or renames a pharmacy", listed_by_admin)
    proved require kept_listed_by_admin

    assigned_by_admin = assignments.all_changes(before.assignments, (member, _, new) => {
      is_admin or (member == tx.user_id and new is none)
    })

    kept_assigned_by_admin = tx.keeps_rule("only an admin assigns work", assigned_by_admin)
    proved require kept_assigned_by_admin

    facts_by_staff = sections.all_changes(before.sections, ((pharmacy, _), was, now) => {
      is_admin
        or before.assignment(tx.user_id).pharmacies.has(pharmacy)
        or decided_by_staff(was) == decided_by_staff(now)
    })

    kept_facts_by_staff =
      tx.keeps_rule("only a pharmacy's staff and the admins change its facts", facts_by_staff)
    proved require kept_facts_by_staff

    within_rights = history.all_changes(before.history, ((pharmacy, _, _), _, row) => {
      saved = row else return true
      assignment = before.assignment(tx.user_id)
      is_admin
        or assignment.pharmacies.has(pharmacy)
        or (saved.content.change is not :fact(_) and assignment.writes.has(saved.content.language))
    })

    kept_within_rights =
      tx.keeps_rule("a translator edits only the languages that they write", within_rights)
    proved require kept_within_rights

    is_signed = history.all_changes(before.history, (_, _, row) => {
      saved = row else return true
      saved.author == tx.user_id and saved.at == tx.now
    })

    kept_is_signed = tx.keeps_rule("an edit has its true author and time", is_signed)
    proved require kept_is_signed

    names_source = history.all_changes(before.history, ((pharmacy, name, _), _, row) => {
      saved = row else return true
      :translation(translation) = saved.content.change else return true
      before.history.get((pharmacy, name, translation.source_revision)) is some(source)
        and source.content.language == translation.source
    })

    kept_names_source =
      tx.keeps_rule("a translation's source is the language of its source revision", names_source)
    proved require kept_names_source

    is_same_text = history.all_changes(before.history, ((pharmacy, name, _), _, row) => {
      saved = row else return true
      :restore(restore) = saved.content.change else return true
      before.history.get((pharmacy, name, restore.from_revision)) is some(earlier)
        and earlier.content.language == saved.content.language
        and earlier.content.text == saved.content.text
    })

    kept_is_same_text =
      tx.keeps_rule("a restore has the text of the revision that it names", is_same_text)
    proved require kept_is_same_text

    fits_facts = history.all_changes(before.history, ((pharmacy, name, _), _, row) => {
      saved = row else return true
      :restore(restore) = saved.content.change else return true
      was = before.sections.get((pharmacy, name)) else return false
      before.can_restore(pharmacy, name, was, saved.content.language, restore.from_revision)
    })

    kept_fits_facts = tx.keeps_rule("a restored text fits its version's facts", fits_facts)
    proved require kept_fits_facts

    is_recorded = sections.all_changes(before.sections, (key, _, now) => {
      now is some(section) and history.count_under(key) == section.last_edit
    })

    tx.guard_rule("every edit is in the history", is_recorded)

    is_applied = history.all_changes(before.history, ((pharmacy, name, revision), _, _) => {
      (before.sections.get((pharmacy, name))?.last_edit else 0) + 1 == revision
        and sections.get((pharmacy, name))?.last_edit == revision
    })

    kept_is_applied = tx.keeps_rule("a recorded edit is its section's next", is_applied)
    proved require kept_is_applied

    is_fixed = history.all_old_rows(before.history, _ => false)
    kept_is_fixed = tx.keeps_rule("the history is never rewritten", is_fixed)
    proved require kept_is_fixed

    is_explained = sections.all_changes(before.sections, ((pharmacy, name), old_row, row) => {
      now = row else return false
      key = (pharmacy, name, now.last_edit)
      made = if before.history.has(key) { none } else { history.get(key)?.content }
      was = old_row else return audit.explains(made, [], Section(), now)
      if now.last_withdrawal == was.last_withdrawal { return audit.explains(made, [], was, now) }

      next = (pharmacy, name, now.last_withdrawal)
      saved = withdrawals.get(next) else return false
      made is none
        and not before.withdrawals.has(next)
        and audit.explains(none, saved.reopened, was, now)
    })

    kept_is_explained =
      tx.keeps_rule("a section changes only by an edit or a withdrawal on record", is_explained)
    proved require kept_is_explained

    is_settled = sections.all_changes(before.sections, ((pharmacy, name), old_row, row) => {
      now = row else return false
      was = old_row else return true
      key = (pharmacy, name, before.reconciliations.count_under((pharmacy, name)) + 1)
      recorded = if before.reconciliations.has(key) { none } else { reconciliations.get(key) }
      saved = recorded else return audit.explains_conflicts([], was, now)
      audit.explains_conflicts(saved.facts, was, now)
    })

    kept_is_settled = tx.keeps_rule(
      "a conflict ends only by a replacement or a reconciliation on record",
      is_settled,
    )
    proved require kept_is_settled

    is_made = reconciliations.all_changes(
      before.reconciliations,
      ((pharmacy, name, place), _, row) => {
        saved = row else return true
        was = before.sections.get((pharmacy, name)) else return false
        now = sections.get((pharmacy, name)) else return false
        place == before.reconciliations.count_under((pharmacy, name)) + 1
          and saved.after == was.last_edit
          and audit.were_reconciled(saved.facts, was, now)
      },
    )

    kept_is_made = tx.keeps_rule("a reconciliation is recorded once, as it was made", is_made)
    proved require kept_is_made

    names_author = reconciliations.all_changes(before.reconciliations, (_, _, row) => {
      saved = row else return true
      saved.author == tx.user_id and saved.at == tx.now
    })

    kept_names_author = tx.keeps_rule("a reconciliation has its true author and time", names_author)
    proved require kept_names_author

    is_final = reconciliations.all_old_rows(before.reconciliations, _ => false)
    kept_is_final = tx.keeps_rule("a reconciliation is never changed or lost", is_final)
    proved require kept_is_final

    may_withdraw = withdrawals.all_changes(before.withdrawals, ((pharmacy, _, _), _, row) => {
      saved = row else return true
      Assignment { pharmacies: own, reads, writes } = before.assignment(tx.user_id)
      is_admin
        or own.has(pharmacy)
        or writes.has(saved.content.language)
        or (reads.has(saved.content.language) and not writes.is_empty())
    })

    kept_may_withdraw =
      tx.keeps_rule("a translator withdraws only from a language that they know", may_withdraw)
    proved require kept_may_withdraw

    is_exact = withdrawals.all_changes(before.withdrawals, ((pharmacy, name, number), _, row) => {
      saved = row else return true
      was = before.sections.get((pharmacy, name)) else return false
      now = sections.get((pharmacy, name)) else return false
      sources = before.sources(pharmacy, name, was, saved.content.facts)
      number == was.last_withdrawal + 1
        and number == now.last_withdrawal
        and saved.after == was.last_edit
        and audit.reopens_just_the_copies(saved.content, saved.reopened, sources, was)
    })

    kept_is_exact = tx.keeps_rule("a withdrawal is recorded once, with just its copies", is_exact)
    proved require kept_is_exact

    is_attributed = withdrawals.all_changes(before.withdrawals, (_, _, row) => {
      saved = row else return true
      saved.author == tx.user_id and saved.at == tx.now
    })

    kept_is_attributed = tx.keeps_rule("a withdrawal has its true author and time", is_attributed)
    proved require kept_is_attributed

    is_lasting = withdrawals.all_old_rows(before.withdrawals, _ => false)
    kept_is_lasting = tx.keeps_rule("a withdrawal is never changed or lost", is_lasting)
    proved require kept_is_lasting

    within_limit = sections.all_changes(
      before.sections,
      ((pharmacy, _), _, _) => sections.count_under(pharmacy) <= 50,
    )
    tx.guard_rule(
      "a pharmacy has at most 50 sections",
      within_limit,
      message: "This pharmacy has too many sections.",
    )

    if not tx.skips_proof {
      proved require if before.is_valid() { after.is_valid() }
    }
  }
}
