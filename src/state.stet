// The stored data. Each change is synced to disk before its response is sent.
import server/saved_state
import server/store

// In a shortage, group 1 is served first.
pub type Priority = Int where 1 <= it <= 99

pub data Household { priority: Priority }

pub type State { pub households: store.Table<Text, Household> = store.Table() }
pub State is store.Tables

pub const database = saved_state.Database<State>.new()

pub State is saved_state.Stored {
  keeps_members = true

  fn rules(_before: State, _after: State, edit _tx: saved_state.Tx) {}
}
