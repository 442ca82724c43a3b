// The screens that add a booking and edit one.
import calls
import editing { Draft }
import icons { Icon }
import router
import widgets/dialog
import ../../share/dates { Dates }
import ../../src/bookings { BookingDetails, OwnBooking }
import ../../src/equipment { EquipmentType }
import ./layout { Field, Heading }
import ./pickers { DateFields, TypePicker }
import ./shell { Shell }
import ../../src/planning

view NewBookingScreen() at "/bookings/new" in Shell {
  live types = await Server.equipment.list()
  var draft = Draft<BookingDetails>.blank().preset((edit new) => new.lines.add().id.set(0))

  <Heading title="Add a booking" about="Enter the days that the equipment is off your shelves."/>
  <form
    class="card long-form"
    edits={edit @draft}
    key={1}
    on.submit={
      _ = await Server.bookings.add(form)
      router.push("/bookings")
    }
  >
    <BookingFields booking={edit @draft} types={@types} saved={none}/>
  </form>
}

view EditBookingScreen(id: Text) at "/bookings/{id}" in Shell {
  live types = await Server.equipment.list()
  live booking = await Server.bookings.one(id)
  live decision = calls.deciding_on(@booking)
  var draft = Draft.of(@booking.details)

  action delete() {
    skip if running

    detail = "Its equipment will count as free again."
    if await dialog.confirm(
      "Delete this booking?",
      detail,
      accept: "Delete",
      is_destructive: true,
    ) {
      await Server.bookings.delete(@decision.seen)
      router.replace("/bookings")
    }
  }

  <Heading
    title={@booking.details.title}
    about="Enter the days that the equipment is off your shelves."
  >
    <button class="ghost" on.click={delete()}><Icon name={icons.trash_2}/>"Delete booking"</button>
  </Heading>
  <form
    class="card long-form"
    edits={edit @draft}
    key={@booking.id}
    on.submit={
      await Server.bookings.update(@booking.id, form)
      router.push("/bookings")
    }
  >
    <BookingFields booking={edit @draft} types={@types} saved={@booking}/>
  </form>
}

view BookingFields(
  edit booking: Draft<BookingDetails>,
  types: [EquipmentType],
  saved: OwnBooking?,
) {
  <Field label="Job" value={edit @booking.title} required placeholder="Show and venue"/>
  <DateFields dates={edit @booking.dates}/>
  <fieldset class="lines">
    <legend>"Equipment"</legend>
    for i, line in @booking.lines {
      <div class="line">
        <div>
          <TypePicker
            label="Type {i + 1}"
            id={edit @booking.lines[i].equipment_id}
            types={types}
            saved_id={
              saved?.details.lines.first_where(it => it.id == line.id.value())?.equipment_id
            }
          />
        </div>
        <div>
          <input
            aria-label="How many {i + 1}"
            placeholder="How many"
            inputmode="numeric"
            value={edit @booking.lines[i].quantity}
            required
          />
        </div>
        <button
          type="button"
          class="ghost icon"
          aria-label="Remove line {i + 1}"
          on.click={_ = @booking.lines.remove(i)}
        >
          <Icon name={icons.x}/>
        </button>
        if line.equipment_id.value() is some(equipment_id)
            and @booking.dates.value() is some(dates) {
          <Availability
            equipment_id={equipment_id}
            dates={dates}
            wanted={line.quantity.value() else 0}
            booking_id={saved?.id}
          />
        }
      </div>
    }
    <button
      type="button"
      class="small"
      on.click={@booking.lines.add().id.set(Random.below(1 << 50))}
    >
      <Icon name={icons.plus}/>
      "Add a line"
    </button>
  </fieldset>
  <footer>
    <button class="primary">"Save booking"</button>
    <button type="button" on.click={router.push("/bookings")}>"Cancel"</button>
  </footer>
}

view Availability(equipment_id: Text, dates: Dates, wanted: Int, booking_id: Text?) {
  live available = Server.planning.available(equipment_id, dates, booking_id)

  if @available is some(some(free)) {
    if wanted > free {
      <span class="status danger">
        "{max(0, free)} free on these dates, so you'll be {wanted - free} short"
      </span>
    } else {
      <span class="status success">"{free} free on these dates"</span>
    }
  }
}
