// The board's days begin and end in the server's time zone, which the setting TZ chooses.
import server/backend { ServerZone }

// This counts days as `time.Date.day_number` does.
pub fn today(now: Moment, zone: ServerZone) -> Int { zone.to_local(now).date.day_number() }
