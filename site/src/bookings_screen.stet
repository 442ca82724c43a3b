// The list of a firm's own bookings.
import icons { Icon }
import extra/data_table
import ../../src/account
import ../../src/bookings { ListedLine }
import ./layout { Heading, Pages, PrivateBadge, WhenTabs }
import ./shell { Shell }
import ./wording { dates_text }

view BookingsScreen(edit past: Bool = false) at "/bookings" in Shell {
  live me = await Server.account.me()
  live listed = await Server.bookings.list(@past)
  live columns = [
    data_table.column("title", "Job", cell_class: "wrap"),
    data_table.column("dates.first", "Dates"),
    data_table.column("equipment", "Equipment", cell_class: "wrap", has_data: false),
  ]
  live table = data_table.table(@listed, it => it.id, @columns)

  <Heading title="Bookings" about="Your own jobs. What's booked is never counted as spare.">
    <PrivateBadge/>
    <a class="button primary" href="/bookings/new"><Icon name={icons.plus}/>"Add a booking"</a>
  </Heading>
  <WhenTabs is_past={edit @past}>
    <data_table.Table table={@table} label="Bookings" empty="There are no bookings here.">
      view cell(booking, field) {
        match field {
          "title" => <a class="row-link" href="/bookings/{booking.id}">{booking.title}</a>
          "dates.first" => "{dates_text(booking.dates, @me.today)}"
          else => <Lines lines={booking.lines}/>
        }
      }
    </data_table.Table>
    <Pages table={@table}/>
  </WhenTabs>
}

view Lines(lines: [ListedLine]) {
  <div class="two-lines">
    for line in lines key line.equipment {
      <span>
        "{line.quantity} × {line.equipment} "
        if line.short > 0 { <span class="badge danger">"{line.short} short"</span> }
      </span>
    }
  </div>
}
