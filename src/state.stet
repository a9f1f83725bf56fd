// The stored data, and the rules that every change to it has to pass.
import server/saved_state { Tx }
import server/store
import ./access
import ./texts { Line }

// A pharmacy's name and address are the same in every language.
pub data Pharmacy { name: Line, address: Line }

pub type State { pub pharmacies: store.Table<Text, Pharmacy> = store.Table() }
pub State is store.Tables

pub const database = saved_state.Database<State>.new()

pub State is saved_state.Stored {
  keeps_members = true

  fn rules(before: State, after: State, edit tx: Tx) {
    State { pharmacies } = after  // A new table won't compile until it's listed here.

    is_admin = tx.role >= access.admin_role
    listed_by_admin = pharmacies.all_changes(before.pharmacies, (_, _, _) => is_admin)
    tx.guard_rule("only an admin lists or renames a pharmacy", listed_by_admin)
  }
}
