// The stored data, and the rules that every change to it has to pass.
import server/saved_state { Tx }
import server/store
import ./access { Assignment }
import ./texts { Line }

// A pharmacy's name and address are the same in every language.
pub data Pharmacy { name: Line, address: Line }

pub type State {
  pub pharmacies: store.Table<Text, Pharmacy> = store.Table(),
  pub assignments: store.Table<Text, Assignment> = store.Table(),  // by member
}

pub State is store.Tables

pub const database = saved_state.Database<State>.new()

// A member has nothing to do until an admin says so.
pub fn State.assignment(self, member: Str) -> Assignment {
  @assignments.get(member) else Assignment {}
}

// The library calls this as the member who was removed.
pub fn State.remove_member(edit self, edit tx: Tx, _member: Str) { @assignments.remove(tx.user_id) }

pub State is saved_state.Stored {
  keeps_members = true

  fn rules(before: State, after: State, edit tx: Tx) {
    State { pharmacies, assignments } = after  // A new table won't compile until it's listed here.

    is_admin = tx.role >= access.admin_role
    listed_by_admin = pharmacies.all_changes(before.pharmacies, (_, _, _) => is_admin)
    tx.guard_rule("only an admin lists or renames a pharmacy", listed_by_admin)

    assigned_by_admin = assignments.all_changes(before.assignments, (member, _, new) => {
      is_admin or (member == tx.user_id and new is none)
    })

    tx.guard_rule("only an admin assigns work", assigned_by_admin)
  }
}
