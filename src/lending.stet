// The partners' requests that a firm can help with.
import server/backend { Now, ServerZone, User }
import ../share/dates { Dates }
import ./access { Viewer }
import ./calendar
import ./equipment
import ./firms
import ./rows { FirmDetails, Request }
import ./state { State }

// `spare` and `free_by_day` are the viewer's own figures. The days include both transport days.
pub data PartnerRequest {
  key id: Text,
  asker: FirmDetails,
  equipment: Text,
  dates: Dates,
  note: Text,
  still_needed: Int,
  spare: Int,
  free_by_day: List<Int>,
}

fn PartnerRequest.new(db: State, viewer: Viewer, id: Str, request: Request) -> PartnerRequest {
  (out_day, back_day) = (request.dates.out_day(), request.dates.back_day())
  shelf = viewer.shelf(db, request.equipment_id, out_day)
  PartnerRequest {
    id,
    asker: firms.find(db, request.asker_id).details,
    equipment: equipment.name_of(db, request.equipment_id),
    dates: request.dates,
    note: request.note,
    still_needed: request.still_needed(),
    spare: shelf.spare(request.dates),
    free_by_day: List.filled_by(back_day - out_day + 1, i => max(0, shelf.free_on(out_day + i))),
  }
}

// The soonest come first.
export query list(user: User, db: State, now: Now, zone: ServerZone) -> List<PartnerRequest> {
  viewer = access.viewer(db, user)
  visible = access.partner_requests(db, viewer, calendar.today(now, zone))
  visible.map(((id, request)) => PartnerRequest(db, viewer, id, request))
}
