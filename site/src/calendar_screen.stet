// Four weeks of a firm's shelves, with a row for each type and a column for each day.
import icons { Icon }
import locale
import extra/data_table
import ../../share/dates { Day, calendar_days, date_of }
import ../../src/account
import ../../src/planning { CalendarRow, DayFigures }
import ./layout { Heading, Pages, PrivateBadge }
import ./shell { Shell }
import ./wording { short_day_text, weekday_text }

view CalendarScreen(start: Day? = none) at "/calendar" in Shell {
  live me = await Server.account.me()
  live calendar = await Server.planning.weeks(start)
  live first_day = @calendar.first_day

  <Heading title="Calendar" about="How many are left each day, after your bookings and loans.">
    <PrivateBadge/>
  </Heading>
  <div class="row">
    <a class="button icon" aria-label="Earlier" href="/calendar?start={date_of(@first_day - 14)}">
      <Icon name={icons.chevron_left}/>
    </a>
    <a class="button icon" aria-label="Later" href="/calendar?start={date_of(@first_day + 14)}">
      <Icon name={icons.chevron_right}/>
    </a>
    <h2>"{short_day_text(@first_day)} – {locale.date(date_of(@first_day + calendar_days - 1))}"</h2>
    if start is not none { <a class="button ghost" href="/calendar">"This week"</a> }
    <ul class="legend end">
      for level in Level.all {
        <li><span class="day level-{level.name}"></span>{level.label}</li>
      }
    </ul>
  </div>
  <Grid rows={@calendar.rows} first_day={@first_day} today={@me.today}/>
}

// Each day's column has its position for a name.
view Grid(rows: List<CalendarRow>, first_day: Int, today: Int) {
  live columns = [data_table.column("name", "Type")] + List.filled_by(
    calendar_days,
    i => data_table.column("{i}", short_day_text(first_day + i), has_data: false),
  )
  live table = data_table.table(rows, it => it.id, @columns)

  <data_table.Table
    table={@table}
    label="Calendar"
    class="calendar pin-first"
    cards={false}
    empty="Enter your stock, and it will show here."
  >
    view header(index, column) {
      if column.field.to_int() is some(i) {
        <DayHeader day={first_day + i} today={today}/>
      } else {
        <data_table.Header table={@table} index={index} column={column}/>
      }
    }
    view cell(row, field) {
      if field.to_int() is some(i) {
        <DayCell figures={row.days[i]} owned={row.owned} day={first_day + i}/>
      } else {
        <div class="two-lines">
          <span class="type-name">{row.name}</span><small>"Own {row.owned}"</small>
        </div>
      }
    }
  </data_table.Table>
  <Pages table={@table}/>
}

view DayHeader(day: Int, today: Int) {
  date = date_of(day)

  <th
    scope="col"
    class="date"
    class.weekend={date.weekday() > 5}
    aria-current={if day == today { "date" }}
  >
    <small>{weekday_text(day)}</small>
    <b>{date.day}</b>
  </th>
}

table Level | label: Str {
  idle      | "All in"
  busy      | "Some out"
  empty     | "None left"
  short     | "Short"
}

fn level_of(figures: DayFigures) -> Level {
  if figures.left < 0 { return :short }
  if figures.booked + figures.lent == 0 {
    :idle
  } else if figures.left == 0 {
    :empty
  } else {
    :busy
  }
}

// Such as "Mar 10: own 20, booked 8, lent 4".
fn breakdown(figures: DayFigures, owned: Int, day: Int) -> Text {
  var text = "{short_day_text(day)}: own {owned}"
  if figures.borrowed > 0 { text.add(", borrowed {figures.borrowed}") }
  if figures.booked > 0 { text.add(", booked {figures.booked}") }
  if figures.lent > 0 { text.add(", lent {figures.lent}") }
  text
}

view DayCell(figures: DayFigures, owned: Int, day: Int) {
  <span class="day level-{level_of(figures).name}" data-tip={breakdown(figures, owned, day)}>
    {figures.left}
  </span>
}
