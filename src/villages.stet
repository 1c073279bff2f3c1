// The villages, which an editor lists in order along the valley.
import calls
import unicode
import server/backend { Staff, Tx }
import ./access
import ./state { State }

pub type VillageName = state.VillageName
pub data Village { key id: Text, name: VillageName }

export query list(db: State) -> List<Village> by anyone {
  access.villages(db).map(((id, saved)) => Village { id, name: saved.name })
}

// A new village goes at the foot of the valley.
export mutation add(_: Staff, edit db: State, edit tx: Tx, name: VillageName) -> Text {
  id = tx.new_id()
  check_name_is_free(db, id, name)
  position = (db.villages.all().map(row => row.value().position).max() else 0) + 1
  db.villages.insert(id, state.Village { name, position })
  id
}

fn check_name_is_free(db: State, id: Str, name: Str) {
  (holder, _) = db.villages.find(it => it.name, unicode.name_key(name)) else return
  if holder != id {
    fail calls.invalid("That village is already on the list.", field: "name")
  }
}
