import ./helpers/in_march { days }

test "an older offer counts as made on the note that its request had at the upgrade" (
  note: Note,
  later: Note,
) {
  upgraded = Request.upgrade(RequestV1 {
    asker_id: "apex",
    equipment_id: "spot",
    dates: days(10, 12),
    quantity: 10,
    note,
    filled: 3,
    is_closed: true,
  })

  expect (upgraded.note, upgraded.filled, upgraded.is_closed) == (note, 3, true)

  (older, amended) = (
    Offer { quantity: 6, note: "Free", made_at: Moment.epoch() },
    Request { ..upgraded, note: later },
  )
  expect older.made_on(upgraded) == note and older.made_on(amended) == note
  expect Offer { ..older, request_note: later }.made_on(amended) == later
}

test "a loan keeps one lot for each day, however many times lights are counted in" {
  var lots = List<Lot>()
  for day in [5, 5, 6, 6, 6] { lots = with_lot(lots, Lot { day, quantity: 2 }) }
  expect lots == [Lot { day: 5, quantity: 4 }, Lot { day: 6, quantity: 6 }]
}
