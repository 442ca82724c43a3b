import test_tabs { css }
import server/scenarios { wait }
import ./bookings
import ./main { play }
import ./helpers/casts { Cast, three_firms }
import ./helpers/deals { ask, lend }
import ./helpers/in_march { days }
import ./helpers/shelves { add_type, book, job }

with scenarios

test "the calendar counts bookings, loans with their transport days, and what's borrowed"
    with test_tabs {
  play(() => {
    Cast { spot, ann, bo, cy } = three_firms()
    _ = add_type("Wash")
    lend(cy, ann, ask(ann, spot, 3, days(3, 4)), 3)
    book(cy, spot, 5, days(5, 6))
    book(cy, spot, 12, days(8, 9))
    lend(bo, cy, ask(cy, spot, 6, days(9, 10)), 6)

    tab = cy.open_tab("/calendar")
    expect tab.texts(css("td .two-lines > *")) == ["Spot", "Own 8"]
    expect tab.texts(css("td .day"))[..11].join(" ") == "8 5 5 5 0 3 8 -4 2 14 8"
    expect tab.texts(css("td .level-short")) == ["-4"]
      and tab.texts(css("td .level-empty")) == ["0"]
    expect tab.attribute(css("td .level-empty"), "data-tip") == "Mar 5: own 8, booked 5, lent 3"
    expect tab.texts(css("th[aria-current] b")) == ["1"]

    tab.click("Later")
    expect tab.is_visible("Mar 15 – Apr 11, 2027") and tab.count(css("td .level-idle")) == 28
  })
}

test "a booking's form says what's free, counting loans but not the booking itself" with test_tabs {
  play(() => {
    Cast { spot, ann, bo, .. } = three_firms()
    lend(bo, ann, ask(ann, spot, 6, days(13, 14)), 6)
    id = bo.send(Server.bookings.add(job(spot, 14, days(10, 12))))

    tab = bo.open_tab("/bookings/{id}")
    expect tab.texts(css(".line .status")) == ["14 free on these dates"]
    tab.type("How many 1", "17")
    expect tab.texts(css(".line .status")) == ["14 free on these dates, so you'll be 3 short"]
    tab.type("Last day", "2027-03-11")
    expect tab.texts(css(".line .status")) == ["20 free on these dates"]

    book(bo, spot, 23, days(11, 11))
    wait(5s)
    expect tab.texts(css(".line .status")) == ["0 free on these dates, so you'll be 20 short"]
  })
}

test "the form of a booking that has begun doesn't warn of days that are over" with test_tabs {
  play(() => {
    Cast { spot, bo, .. } = three_firms()
    book(bo, spot, 20, days(1, 2))
    id = bo.send(Server.bookings.add(job(spot, 5, days(1, 20))))
    wait(96h)
    expect bo.open_tab("/bookings/{id}").texts(css(".line .status")) == ["20 free on these dates"]
  })
}

type Small = Int where 1 <= it <= 5
data Drawn { quantity: Small, first: Small, length: Small }

fn Drawn.last(self) -> Int { @first + @length - 1 }

test "a booking's form and the list of bookings match a plain count of the days to come" (
  drawn: [Drawn; 3],
  today: Small,
) with test_tabs {
  set_time_limit(5m)
  play(() => {
    Cast { spot, cy, .. } = three_firms()
    var ids = List<Text>(), left = List.filled(32, 8)  // by day of March
    for it in drawn {
      ids.push(cy.send(Server.bookings.add(job(spot, it.quantity, days(it.first, it.last())))))
      for day in it.first..=it.last() { left[day] -= it.quantity }
    }

    wait(24h * (today - 1))
    (tab, listed) = (cy.open_tab("/"), cy.send(Server.bookings.list(false)))
    for i, it in drawn {
      tab.visit("/bookings/{ids[i]}")
      said = tab.texts(css(".line .status"))
      if it.last() < today {
        expect said.is_empty()
        continue
      }

      least = left[max(it.first, today)..=it.last()].min() else never
      warning = if least < 0 { ", so you'll be {-least} short" } else { "" }
      expect said == ["{max(0, least + it.quantity)} free on these dates{warning}"]
      expect listed.first_where(row => row.id == ids[i])?.lines[0].short == max(0, -least)
    }
  })
}
