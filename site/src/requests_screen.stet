// The list of a firm's own requests, and the form that posts one.
import editing { Draft }
import icons { Icon }
import router
import extra/data_table
import ../../share/dates { Day }
import ../../src/account
import ../../src/equipment
import ../../src/requests { NewRequest }
import ../../src/rows { Quantity }
import ./layout { Field, Heading, Pages, WhenTabs }
import ./pickers { DateFields, NoteField, TypePicker }
import ./request_parts { Progress, StatusBadge }
import ./shell { Shell }
import ./wording { dates_text }

view RequestsScreen(edit past: Bool = false) at "/requests" in Shell {
  live me = await Server.account.me()
  live listed = await Server.requests.list(@past)
  live columns = [
    data_table.column("request.equipment", "Equipment", cell_class: "wrap"),
    data_table.column("request.dates.first", "Dates"),
    data_table.column("agreed", "Agreed", has_data: false),
    data_table.column("request.status", "Status"),
  ]
  live table = data_table.table(@listed, it => it.request.id, @columns)

  <Heading title="Requests" about="What you've asked your partners for."><PostLink/></Heading>
  <WhenTabs is_past={edit @past}>
    <data_table.Table table={@table} label="Requests" empty="There are no requests here.">
      view cell(row, field) {
        request = row.request
        match field {
          "request.equipment" => <a class="row-link" href="/requests/{request.id}">
            {request.equipment}
          </a>
          "request.dates.first" => "{dates_text(request.dates, @me.today)}"
          "agreed" => <Progress request={request}/>
          else => <StatusBadge request={request} offer_count={row.offer_count}/>
        }
      }
    </data_table.Table>
    <Pages table={@table}/>
  </WhenTabs>
}

pub view PostLink() {
  <a class="button primary" href="/requests/new"><Icon name={icons.megaphone}/>"Post a need"</a>
}

// A link from a shortage fills the form in.
view NewRequestScreen(
  type_id: Text? = none,
  short: Quantity? = none,
  first: Day? = none,
  last: Day? = none,
) at "/requests/new" in Shell {
  live types = await Server.equipment.list()
  var draft = Draft<NewRequest>.blank().preset((edit new) => {
    new.equipment_id.set(type_id)
    if short is some(quantity) { new.quantity.set(quantity) }
    if first is some(day) { new.dates.first.set(day) }
    if last is some(day) { new.dates.last.set(day) }
  })

  <Heading
    title="Post a need"
    about="It's shown only to the partners who can spare some on these dates."
  />
  <form
    class="card long-form"
    edits={edit @draft}
    key={1}
    on.submit={
      id = await Server.requests.post(form)
      router.replace("/requests/{id}")
    }
  >
    <div class="pair with-count">
      <div>
        <label>
          "Equipment"
          <TypePicker
            label="Equipment"
            id={edit @draft.equipment_id}
            types={@types}
            saved_id={type_id}
          />
        </label>
      </div>
      <Field label="How many" inputmode="numeric" value={edit @draft.quantity} required/>
    </div>
    <DateFields dates={edit @draft.dates}/>
    <p class="muted hint">
      <Icon name={icons.truck}/>
      "Enter just the days that you need it. A transport day is added on either side."
    </p>
    <NoteField
      label="Note for partners"
      placeholder="Where it's going, and any clamps or cables"
      note={edit @draft.note}
    />
    <footer>
      <button class="primary">"Post the request"</button>
      <button type="button" on.click={router.push("/requests")}>"Cancel"</button>
    </footer>
  </form>
}
