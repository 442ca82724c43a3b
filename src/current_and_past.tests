// Which of a list's two tabs a booking, a request or a loan is under, and in what order.
import test_tabs
import server/scenarios
import ./main { play }
import ./helpers/casts { Cast, filled_and_sent, three_firms }
import ./helpers/deals { ask, lend }
import ./helpers/in_march { days, wait_until }
import ./helpers/sent_loans { agreeing, keeping }
import ./helpers/shelves { book }
import ./helpers/watching { texts_at }

with scenarios

test "what's current is listed soonest first, and what's past latest first" with test_tabs {
  play(() => {
    Cast { spot, ann, bo, .. } = three_firms(cue_owns: 20)
    for day in [5, 20, 3, 15] {
      book(ann, spot, 1, days(day, day))
      lend(bo, ann, ask(ann, spot, 1, days(day, day)), 1)
    }

    wait_until(10)
    for (path, dates) in [
      ("/bookings", "tbody td:nth-child(2)"),
      ("/requests", "tbody td:nth-child(2)"),
      ("/loans", "tbody td:nth-child(3) span"),
    ] {
      expect texts_at(ann, path, dates) == ["Mon, Mar 15", "Sat, Mar 20"]
      expect texts_at(ann, "{path}?past=true", dates) == ["Fri, Mar 5", "Wed, Mar 3"]
    }
  })
}

test "a request goes to Past by its own dates, while its extended loan is current" with test_tabs {
  play(() => {
    Cast { ann, bo, .. } = filled_and_sent()
    ann.send(keeping(ann, 20))
    bo.send(agreeing(bo))
    for (day, under, not_under) in [
      (13, "/requests", "/requests?past=true"),
      (14, "/requests?past=true", "/requests"),
    ] {
      wait_until(day)
      expect texts_at(ann, under, ".row-link") == ["Spot"]
      expect texts_at(ann, not_under, ".row-link").is_empty()
      expect texts_at(ann, "/loans", ".progress .badge") == ["On loan"]
    }
  })
}
