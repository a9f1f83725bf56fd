// The stored data. store_rules.stet has the rules that every change to it has to pass.
import json { Json }
import server/saved_state { Tx }
import server/store
import ./access { Assignment, Rights }
import ./audit
import ./languages { Language, per_language }
import ./sections {
  Edit, Provenance, Reopened, Section, Translation, Withdrawal, drops, edit_at, has_corrected,
  has_taken_in, replaces, replaces_only_earlier_facts, still_states, takes_in_only_past_facts,
  withdrawal_at, written_at,
}
import ./texts { Line }

part history_readers, restore_fit, restore_warnings, store_rules, validity

// A pharmacy's name and address are the same in every language.
pub data Pharmacy { name: Line, address: Line }

pub data SavedEdit { content: Edit, author: Text, at: Moment }

// `facts` are in ascending order, and `after` was the section's latest revision at the time.
pub data SavedReconciliation { facts: List<Int>, after: Int, author: Text, at: Moment }

// Its facts are in ascending order, and `after` was the section's latest revision at the time.
pub data SavedWithdrawal {
  content: Withdrawal,
  reopened: List<Reopened>,
  after: Int,
  author: Text,
  at: Moment,
}

pub type State {
  pub pharmacies: store.Table<Text, Pharmacy> = store.Table(),
  // By member.
  pub assignments: store.Table<Text, Assignment> = store.Table(),
  // By pharmacy and section name.
  pub sections: store.Table<(Text, Text), Section> = store.Table(),
  // By pharmacy, section name and revision.
  pub history: store.Table<(Text, Text, Int), SavedEdit> = store.Table(),
  // By pharmacy, section name and place in that section's list, from 1. Earlier releases kept none.
  pub reconciliations: store.Table<(Text, Text, Int), SavedReconciliation> = store.Table(),
  // By pharmacy, section name and the withdrawal's number.
  pub withdrawals: store.Table<(Text, Text, Int), SavedWithdrawal> = store.Table(),
}

pub State is store.Tables

pub const database = saved_state.Database<State>.new()

// A member has nothing to do until an admin says so.
pub fn State.assignment(self, member: Str) -> Assignment {
  @assignments.get(member) else Assignment {}
}

pub fn State.rights(self, member: Str, role: Int) -> Rights {
  Rights { is_admin: role >= access.admin_role, assignment: @assignment(member) }
}

// Saves a section along with its latest edit.
pub inline fn State.save_edit(
  edit self,
  pharmacy: Str,
  name: Str,
  take section: Section,
  take saved: SavedEdit,
) {
  spec was = (old @sections).row((pharmacy, name)) else Section()
  claim if (old self).is_valid()
      and (old section).continues(was, (old saved).content)
      and (old section).is_credited_for(was, (old saved).content) {
    @is_valid()
  } by {
    edit_keeps_validity(old self, self, pharmacy, name)
  }

  @history.insert((pharmacy, name, section.last_edit), saved)
  @sections.put((pharmacy, name), section)
}

// Saves a section along with its latest withdrawal.
pub inline fn State.save_withdrawal(
  edit self,
  pharmacy: Str,
  name: Str,
  take section: Section,
  take saved: SavedWithdrawal,
) {
  claim every provenance: Provenance {
    if (old self).is_valid()
        and (old self).has_provenance(pharmacy, name, provenance)
        and (old @sections).row((pharmacy, name)) is some(was)
        and (old section).is_reopened_by(
          was,
          (old saved).content,
          provenance,
          (old saved).reopened,
        ) {
      @is_valid()
    }
  } by {
    withdrawal_keeps_validity(old self, self, pharmacy, name, provenance)
  }

  @withdrawals.insert((pharmacy, name, section.last_withdrawal), saved)
  @sections.put((pharmacy, name), section)
}

// The library calls this as the member who was removed.
pub fn State.remove_member(edit self, edit tx: Tx, _member: Str) { @assignments.remove(tx.user_id) }

pub State is saved_state.Stored {
  keeps_members = true

  fn rules(before: State, after: State, edit tx: Tx) {
    // A new table won't compile until it's listed here. Its rules go in store_rules.stet.
    State {
      pharmacies: _,
      assignments: _,
      sections: _,
      history: _,
      reconciliations: _,
      withdrawals: _,
    } = after

    guard_pharmacies(before, after, edit tx)
    guard_assignments(before, after, edit tx)
    guard_sections(before, after, edit tx)
    guard_history(before, after, edit tx)
    guard_reconciliations(before, after, edit tx)
    guard_withdrawals(before, after, edit tx)

    if not tx.skips_proof {
      proved require if before.is_valid() { after.is_valid() }
    }
  }
}
