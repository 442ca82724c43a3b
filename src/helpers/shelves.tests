// Equipment, and a firm's own stock and bookings.
import calls { Edit }
import server/scenarios { TestClient }
import ../../share/category { Category }
import ../../share/dates { Dates }
import ../bookings { BookingDetails, Line }
import ../equipment { TypeDetails }
import ../planning { DayFigures }
import ../rows { Count, Name, Quantity }
import ../stock
import ./accounts { signed_in }
import ./in_march { march }

// Has the admin add a type, and returns its id.
pub fn add_type(name: Name, category: Category = :moving) -> Text {
  signed_in("admin").send(Server.equipment.add(TypeDetails { name, category }))
}

pub fn retire_type(equipment_id: Str) {
  signed_in("admin").send(Server.equipment.set_retired(equipment_id, true))
}

pub fn owned_by(member: TestClient, equipment_id: Str) -> Count {
  member.send(Server.stock.list()).first_where(it => it.id == equipment_id)?.owned else 0
}

pub fn set_stock(member: TestClient, equipment_id: Str, owned: Count) {
  _ = member.send(Server.stock.set(equipment_id, Edit.of(owned_by(member, equipment_id), owned)))
}

pub fn job(
  equipment_id: Str,
  quantity: Quantity,
  dates: Dates,
  title: Name = "Gala",
) -> BookingDetails {
  BookingDetails { title, dates, lines: [Line { id: 0, equipment_id, quantity }] }
}

pub fn book(member: TestClient, equipment_id: Str, quantity: Quantity, dates: Dates) {
  _ = member.send(Server.bookings.add(job(equipment_id, quantity, dates)))
}

// The member's calendar for spots, from one day of March to another.
pub fn figures(member: TestClient, first: Int, last: Int) -> List<DayFigures> {
  member.send(Server.planning.weeks(march(first))).rows[0].days[..=last - first].list()
}
