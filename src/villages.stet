// The villages, which an editor lists in order along the valley.
import calls { Edit, Seen }
import server/backend { Staff, Tx }
import ./access
import ./state { State }
import ../share/words { plain_form }

pub type VillageName = state.VillageName
pub data Village { key id: Text, name: VillageName }

export query list(_: Staff, db: State) -> List<Village> { in_order(db) }

pub fn in_order(db: State) -> List<Village> {
  claim result.size == access.villages(db).size
  claim every place, (id, saved) in access.villages(db) {
    result[place].id == id and result[place].name == saved.name
  }

  access.villages(db).map(((id, saved)) => Village { id, name: saved.name })
}

// A new village goes at the foot of the valley.
export mutation add(_: Staff, edit db: State, edit tx: Tx, name: VillageName) -> Text {
  id = tx.new_id()
  check_name_is_free(db, id, name)
  position = (db.villages.all().map(row => row.value().position).max() else 0) + 1
  db.villages.insert(id, state.Village { name, position })
  id
}

export mutation rename(
  _: Staff,
  edit db: State,
  id: Text,
  change: Edit<VillageName>,
) -> VillageName {
  saved = access.village(db, id)
  name = change.over(saved.name)
  check_name_is_free(db, id, name)
  db.villages.put(id, state.Village { ..saved, name })
  name
}

// Puts a village just above the one whose id is `before`, or else at the foot of the valley.
export mutation move(_: Staff, edit db: State, id: Text, before: Text?) {
  moved = access.village(db, id)
  var order = access.villages(db).filter(((other_id, _)) => other_id != id)
  place = if before is none {
    order.size
  } else {
    order.find_where(((other_id, _)) => before == other_id)
      else fail calls.invalid("The list has changed. Look at it, and try again.")
  }

  order.insert(place, (id, moved))
  for position, (village_id, _) in order {
    _ = db.villages.update(village_id, village => { village.position = position })
  }
}

export mutation remove(_: Staff, edit db: State, seen: Seen<Village>) {
  id = seen.value.id
  seen.check_unchanged(Village { id, name: access.village(db, id).name })
  if db.has_answers_from(id) {
    fail calls.invalid("Readers have answered from that village, so it has to stay on the list.")
  }

  db.villages.remove(id)
}

fn check_name_is_free(db: State, id: Str, name: Str) {
  if not db.is_free_village_name(name, id) {
    fail calls.invalid("That village is already on the list.")
  }
}
