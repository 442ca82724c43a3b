// How many of each type a firm owns.
import calls { Edit }
import fields
import server/backend { Now, ServerZone, User }
import server/private_rows { Private, read_as }
import ../share/category { Category }
import ./access { Viewer }
import ./calendar
import ./commitments
import ./equipment
import ./rows { Count, Stock }
import ./shortages
import ./state { State }

pub data StockLine { key id: Text, name: Text, category: Category, is_retired: Bool, owned: Count }

pub StockLine is fields.Fields

// A retired type is left out, unless the firm still owns some or is short of it.
export query list(user: User, db: State, now: Now, zone: ServerZone) -> List<StockLine> {
  (viewer, today) = (access.viewer(db, user), calendar.today(now, zone))
  lines = equipment.all_types(db).map(it => StockLine {
    id: it.id,
    name: it.name,
    category: it.category,
    is_retired: it.is_retired,
    owned: viewer.owned(db, it.id),
  })

  lines.filter(it => {
    not it.is_retired
      or it.owned > 0
      or not shortages.find(viewer.shelf(db, it.id, today, today), today).is_empty()
  })
}

pub fn save(edit db: State, viewer: Viewer, equipment_id: Str, owned: Count) {
  claim commitments.owned(db, read_as(viewer.firm_id), equipment_id) == owned

  db.stock.put((viewer.firm_id, equipment_id), Private(viewer.firm_id, Stock { owned }))
}

export mutation set(user: User, edit db: State, equipment_id: Text, change: Edit<Count>) -> Count {
  viewer = access.viewer(db, user)
  _ = equipment.find(db, equipment_id)
  owned = change.over(viewer.owned(db, equipment_id))
  save(edit db, viewer, equipment_id, owned)
  owned
}
