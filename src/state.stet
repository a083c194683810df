// The stored data, and the rules that every change to it has to pass.
import server/private_rows { Private }
import server/saved_state { Tx }
import server/store
import ./columns { Name }
import ./design { Design }

// One of the users' tables. It has another name here so as not to be taken for a table of the
// store.
pub data Sheet { name: Name, design: Design }

// The owner of each `Private` row is its sheet's id, so it can only be read through access.stet.
pub type State { pub sheets: store.Table<Text, Private<Frozen<Sheet>>> = store.Table() }
pub State is store.Tables

pub const database = saved_state.Database<State>.new()

pub State is saved_state.Stored {
  keeps_members = true

  fn rules(before: State, after: State, edit tx: Tx) {
    // A new table won't compile until it's listed here. Give it a rule, or write `name: _`.
    State { sheets } = after

    true_owner = sheets.all_changes(before.sheets, (id, _, sheet) => sheet?.owner == id)
    tx.guard_rule("a sheet is kept under its own id, for good", true_owner)
  }
}
