// How dates are written.
import locale
import messages
import ../../share/dates { Dates, date_of }

// Such as "Wed, Mar 10". It has the year too, unless that's the same as `today`'s.
pub fn day_text(day: Int, today: Int) -> Text {
  date = date_of(day)
  style: messages.DateStyle = if date.year == date_of(today).year {
    :month_and_day
  } else {
    :medium
  }

  "{locale.date(date, :short_weekday)}, {locale.date(date, style)}"
}

pub fn days_text(first: Int, end: Int?, today: Int) -> Text {
  last = end else return "{day_text(first, today)} onward, with no end date"
  if first == last {
    day_text(first, today)
  } else {
    "{day_text(first, today)} – {day_text(last, today)}"
  }
}

pub fn dates_text(dates: Dates, today: Int) -> Text {
  days_text(dates.first_day(), dates.last_day(), today)
}

pub fn short_day_text(day: Int) -> Text { locale.date(date_of(day), :month_and_day) }

pub fn transport_text(dates: Dates) -> Text {
  "Travels on {short_day_text(dates.out_day())} and {short_day_text(dates.back_day())}"
}

// Such as "We", for a narrow column.
pub fn weekday_text(day: Int) -> Text { locale.date(date_of(day), :short_weekday).first_bytes(2) }

// For a loan with these dates, once its return day has ended.
pub fn lateness_text(dates: Dates, today: Int) -> Text {
  "{(today - dates.back_day()).with_noun("day", "days")} late"
}
