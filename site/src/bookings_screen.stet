// The list of a firm's own bookings.
import icons { Icon }
import extra/data_table
import ../../src/account
import ../../src/bookings
import ./layout { Heading, Pages, PrivateBadge, WhenTabs }
import ./shell { Shell }
import ./wording { dates_text }

view BookingsScreen(edit past: Bool = false) at "/bookings" in Shell {
  live me = await Server.account.me()
  live listed = await Server.bookings.list(@past)
  live columns = [
    data_table.column("title", "Job", cell_class: "wrap"),
    data_table.column("dates.first", "Dates"),
    data_table.column("equipment", "Equipment", sortable: false, cell_class: "wrap"),
  ]
  live table = data_table.table(@listed, it => it.id, @columns)

  <Heading title="Bookings" about="Your own jobs. What's booked is never offered to a partner.">
    <PrivateBadge/>
    <a class="button primary" href="/bookings/new"><Icon name={icons.plus}/>"Add a booking"</a>
  </Heading>
  <WhenTabs is_past={edit @past}>
    <data_table.Table table={@table} label="Bookings" empty="There are no bookings here.">
      view cell(booking, field) {
        match field {
          "title" => <a class="row-link" href="/bookings/{booking.id}">{booking.title}</a>
          "dates.first" => "{dates_text(booking.dates, @me.today)}"
          else => "{booking.equipment}"
        }
      }
    </data_table.Table>
    <Pages table={@table}/>
  </WhenTabs>
}
