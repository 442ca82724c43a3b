// These measure the page, so they run in Chromium.
import calls { Edit, Seen }
import test_tabs { BrowserTab, css }
import server/scenarios
import ./bookings
import ./firms
import ./lending { Terms }
import ./main { play }
import ./requests { NewRequest }
import ./rows { FirmDetails, Name, Note, Phone }
import ./helpers/accounts { ask_to_join_firm, details_of, founder, joined, signed_in }
import ./helpers/casts { Cast, ask_that_clashes }
import ./helpers/deals { amending, lend }
import ./helpers/in_march { days }
import ./helpers/sent_loans { keeping, sending }
import ./helpers/shelves { add_type, job, set_stock }

with scenarios

// A table may be wider than the window, since it scrolls by itself.
fn check_screens_fit(tab: BrowserTab, paths: [Text]) {
  for path in paths {
    tab.visit(path)
    for width in [1280, 390] {
      tab.resize(width, 800)
      expect not tab.overflows_horizontally(css("html, main, .card"))
    }
  }

  tab.close()
}

test "the longest names and notes stay inside their cards and the window" with test_tabs {
  set_time_limit(5m)
  play(() => {
    filler = each("Wide words", "Widestword")
    (apex, beam) = (Name("A" + filler.repeat(8)[1..]), Name("B" + filler.repeat(8)[1..]))
    note = Note(filler.repeat(50))
    (spot, ann, bo) = (add_type(apex), founder("ann", apex), founder("bo", beam))
    details = FirmDetails { name: apex, town: beam, phone: Phone(filler.repeat(3)) }
    _ = ann.send(Server.firms.update(Edit.of(details_of(apex), details)))
    set_stock(bo, spot, 20)
    booking_id = ann.send(Server.bookings.add(job(spot, 30, days(2, 9), beam)))
    need = NewRequest { equipment_id: spot, quantity: 9, dates: days(2, 4), note }
    id = ann.send(Server.requests.post(need))
    lend(bo, ann, id, 2)
    bo.send(Server.lending.offer(id, Seen.of(note), Terms { quantity: 3, note }))

    own: List<Text> = ["/", "/requests", "/loans", "/calendar", "/bookings", "/stock", "/firm"]
    check_screens_fit(ann.open_tab("/"), own + ["/requests/{id}", "/bookings/{booking_id}"])
    check_screens_fit(bo.open_tab("/"), ["/", "/firm"])

    _ = ann.send(amending(ann, id, note: Note("A" + filler.repeat(50)[1..])))
    check_screens_fit(ann.open_tab("/"), ["/requests/{id}"])
    check_screens_fit(bo.open_tab("/"), ["/"])
    check_screens_fit(signed_in("admin").open_tab("/"), ["/", "/equipment", "/firms", "/people"])

    bo.send(sending(bo))
    scenarios.wait(120h)
    ann.send(keeping(ann, 20))
    for member in [ann, bo] { check_screens_fit(member.open_tab("/"), ["/", "/loans"]) }

    phone = bo.open_tab("/loans")
    phone.resize(390, 800)
    expect phone.bounding_boxes(css(".firm-card .two-lines > *"))
      .all(it => it.x + it.width <= 390.0)
    phone.close()

    newcomer = joined("di")
    ask_to_join_firm(newcomer, apex)
    check_screens_fit(newcomer.open_tab("/"), ["/"])
  })
}

// Each name's last word is wider than all that's before it, so it only takes a third line if that
// word is split.
test "on a phone, no partner's name is split inside a word" with test_tabs {
  play(() => {
    Cast { bo, .. } = ask_that_clashes(names: ["Arc Lighting", "Beam", "Cue Productions"])
    (tab, names) = (bo.open_tab("/loans"), css(".firm-card .two-lines > span"))
    expect tab.texts(names) == ["To Arc Lighting", "To Cue Productions"]
    tab.resize(560, 800)  // The rows are already cards here, and the first name is on one line.
    line_height = tab.bounding_boxes(names)[0].height
    expect line_height < 25.0
    for width in [390, 360, 320] {
      tab.resize(width, 800)
      expect tab.bounding_boxes(names).all(it => it.height <= 2.0 * line_height)
      expect not tab.overflows_horizontally(css("html, main, table, td"))
    }
  })
}
