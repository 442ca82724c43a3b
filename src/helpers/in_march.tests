// Every scene starts on March 1, 2027, so tests give a date as its day of that month.
import time
import server/scenarios { wait }
import ../../share/dates { Dates, Day }
import ../account
import ./accounts { signed_in }

pub fn march(day: Int) -> Day { time.Date.of(2027, 3, day) else panic("not a day in March") }

// From one day of March 2027 to another.
pub fn days(first: Int, last: Int) -> Dates { Dates { first: march(first), last: march(last) } }

// Lets whole days pass, up to this day of March.
pub fn wait_until(day: Int) {
  wait(24h * (march(day).day_number() - signed_in("admin").send(Server.account.me()).today))
}
