// The list of equipment types, which the coordinator keeps for every firm.
import calls { Edit }
import fields
import unicode
import extra/text_order
import server/backend { Staff, Tx, User }
import ../share/category { Category }
import ./access
import ./common_types { common_types }
import ./rows { Equipment, Name }
import ./state { State }

pub data TypeDetails { name: Name, category: Category }
pub data EquipmentType { key id: Text, name: Name, category: Category, is_retired: Bool }

pub EquipmentType is fields.Fields

// Every type, by category and then by name.
pub fn all_types(db: State) -> List<EquipmentType> {
  var types = db.equipment.all().map(row => {
    Equipment { name, category, is_retired } = row.value()
    EquipmentType { id: row.key(), name, category, is_retired }
  })

  types.sort_by(it => (Int(it.category), text_order.sort_key(it.name)))
  types
}

pub fn find(db: State, id: Str) -> Equipment {
  db.equipment.get(id) else fail calls.not_found("That isn't on the equipment list.")
}

pub fn name_of(db: State, id: Str) -> Text {
  db.equipment.get(id)?.name else panic("a rule keeps every type")
}

// Refuses a type that can't go in a new booking or request.
pub fn check_in_use(db: State, id: Str) {
  found = find(db, id)
  if found.is_retired {
    fail calls.invalid("{found.name} has been retired by the coordinator.")
  }
}

export query list(user: User, db: State) -> List<EquipmentType> {
  access.check_may_list_equipment(db, user)
  all_types(db)
}

export mutation add(_: Staff, edit db: State, edit tx: Tx, details: TypeDetails) -> Text {
  id = tx.new_id()
  check_name_is_free(db, id, details.name)
  db.equipment.insert(id, Equipment { name: details.name, category: details.category })
  id
}

// Leaves out those that are already listed.
export mutation add_common_types(_: Staff, edit db: State, edit tx: Tx) {
  for (category, name) in common_types {
    if db.equipment.find(it => it.name, unicode.name_key(name)) is none {
      db.equipment.insert(tx.new_id(), Equipment { name, category })
    }
  }
}

export mutation update(
  _: Staff,
  edit db: State,
  id: Text,
  change: Edit<TypeDetails>,
) -> TypeDetails {
  saved = find(db, id)
  details = change.over(TypeDetails { name: saved.name, category: saved.category })
  check_name_is_free(db, id, details.name)
  db.equipment.put(id, Equipment { ..saved, name: details.name, category: details.category })
  details
}

export mutation set_retired(_: Staff, edit db: State, id: Text, is_retired: Bool) {
  db.equipment.put(id, Equipment { ..find(db, id), is_retired })
}

// Two entries for one fixture would hide a partner's stock from a request for the other.
fn check_name_is_free(db: State, id: Str, name: Str) {
  if db.equipment.find(it => it.name, unicode.name_key(name)) is some((other, _)) and other != id {
    fail calls.invalid("That's already on the list.", field: "name")
  }
}
