// The words and the link of each mail about lending.
import zone
import ../share/dates { Dates, date_of }
import ./notices { Event, Extension }

// What a mail says besides its event, as things stand when it's sent. `from` is the other firm's
// name.
pub data Facts { request_id: Text, from: Text, equipment: Text, dates: Dates, still_needed: Int }

pub data Letter { subject: Text, text: Text }

fn dates_text(dates: Dates) -> Text {
  first_format = if dates.first.year == dates.last.year { "%b %-d" } else { "%b %-d, %Y" }
  first = zone.format(first_format, dates.first.start_of_day())
  last = zone.format("%b %-d, %Y", dates.last.start_of_day())
  if dates.first == dates.last { last } else { "{first} to {last}" }
}

fn extension_text(ask: Extension, equipment: Str) -> Text {
  last = zone.format("%b %-d, %Y", date_of(ask.last_day).start_of_day())
  "{ask.quantity} × {equipment} until {last}"
}

pub fn Letter.new(event: Event, facts: Facts, site_url: Href) -> Letter {
  Facts { request_id, from, equipment, dates, still_needed } = facts
  what = "{equipment}, {dates_text(dates)}"
  (board, loans): (Href, Href) = (site_url, "{site_url}/loans")
  (subject, advice, link): (Text, Text, Href) = match event {
    :need(_) | :reminder(_) => {
      prefix = if event is :reminder(_) { "Reminder: " } else { "" }
      (
        "{prefix}{from} needs {still_needed} × {what}",
        "You have some free. To make an offer, go to",
        board,
      )
    }
    :offer(quantity) => (
      "{from} offers {quantity} × {what}",
      "To accept or decline, go to",
      "{site_url}/requests/{request_id}",
    )
    :on_hold(quantity) => (
      "{from} has changed its note since you offered {quantity} × {what}",
      "That has put your offer on hold. To read both notes, and confirm or withdraw it, go to",
      board,
    )
    :reopened(quantity) => (
      "{from}'s request for {what} is open again, and your offer of {quantity} is still on it",
      "They can accept it unless you withdraw it. To see it, go to",
      board,
    )
    :accepted(quantity) =>
      ("{from} has accepted {quantity} × {what}", "The loan is agreed. See", loans)
    :canceled(quantity) => ("{from} has canceled the loan of {quantity} × {what}", "See", loans)
    :sent(quantity) => ("{from} has sent {quantity} × {what}", "See", loans)
    :checked_in(quantity) => ("{from} has checked in {quantity} × {what}", "See", loans)
    :written_off(quantity) => ("{from} has written off {quantity} × {what}", "See", loans)
    :asked(ask) =>
      ("{from} asks to keep {extension_text(ask, equipment)}", "To agree or decline, go to", loans)
    :withdrew(ask) =>
      ("{from} no longer asks to keep {extension_text(ask, equipment)}", "See", loans)
    :declined(ask) => (
      "{from} has declined to lend {extension_text(ask, equipment)}",
      "The loan's dates stand. See",
      loans,
    )
    :agreed(ask) => (
      "{from} has agreed to lend {extension_text(ask, equipment)}",
      "The loan is extended. See",
      loans,
    )
  }

  closing = "You can turn these emails off at {site_url}/account"
  Letter { subject, text: "{subject}.\n\n{advice} {link}\n\n{closing}\n" }
}
