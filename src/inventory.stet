// Gathers a firm's rows into shelves. That takes the firm's Reader, which only access.stet and the
// rules can get.
import server/private_rows { Private, Reader }
import ./rows { Count }
import ./state { State }

pub fn opened<T: Copy + Owned>(row: Private<T>, reader: Reader) -> T {
  row.read(reader) else panic("a rule keeps each private row under its owner")
}

pub fn owned(db: State, reader: Reader, equipment_id: Str) -> Count {
  stored = db.stock.get((reader.owner, equipment_id)) else return 0
  opened(stored, reader).owned
}
