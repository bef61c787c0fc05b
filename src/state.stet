// The stored data, and the rules that every change to it follows.
import server/saved_state { Tx }
import server/store
import ./parcel { Parcel, ParcelId }

pub const manager_role = 1
pub const admin_role = 2

pub type State { pub readonly parcels: store.Table<ParcelId, Parcel> = store.Table() }
pub State is store.Tables

pub const database = saved_state.Database<State>.new()

pub fn State.save_parcels(edit self, parcels: Map<ParcelId, Parcel>) {
  for id, parcel in parcels { @parcels.put(id, parcel) }
}

pub fn State.remove_parcel(edit self, id: ParcelId) { @parcels.remove(id) }

pub State is saved_state.Stored {
  keeps_members = true

  fn rules(before: State, after: State, edit tx: Tx) {
    // A new table won't compile until it's listed here.
    State { parcels } = after

    is_manager = tx.role >= manager_role
    only_managers = parcels.all_changes(before.parcels, (_, _, _) => is_manager)
    tx.guard_rule("only managers change anything", only_managers)
  }
}
