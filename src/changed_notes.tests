// A firm only lends for the job that it was shown, however the request's note is changed.
import test_tabs { css }
import server/scenarios { wait }
import ./borrowing { accepting, filled }
import ./lending { Cast, indoor_job, indoors, outdoors }
import ./main { play }
import ./requests { rewording }

with scenarios

test "none of an offer can be accepted once the note has changed" with test_tabs {
  play(() => {
    (Cast { ann, bo, .. }, id) = indoor_job()
    bo.open_tab("/").click("Offer")
    from_old_page = accepting(ann, id, "Beam", each(10, 1))
    _ = ann.send(rewording(ann, id, outdoors))
    expect ann.send(from_old_page) fails e and e.kind is :invalid
    expect filled(ann, id) == 0
  })
}

test "an offer that crosses with a change of note is refused" with test_tabs {
  play(() => {
    (Cast { ann, bo, .. }, id) = indoor_job()
    tab = bo.open_tab("/")
    tab.set_network(:late_request(2s))
    tab.click("Offer")
    _ = ann.send(rewording(ann, id, outdoors))
    wait(15s)
    expect ann.send(Server.borrowing.offers(id)).is_empty()
    expect tab.is_visible(outdoors)

    tab.click("Offer")
    ann.send(accepting(ann, id, "Beam", 10))
  })
}

test "a lender can see where its lights are going once the request is filled" with test_tabs {
  play(() => {
    (Cast { ann, bo, .. }, id) = indoor_job()
    bo.open_tab("/").click("Offer")
    ann.send(accepting(ann, id, "Beam", 10))
    expect bo.open_tab("/loans").has_text(css("tbody"), indoors)

    _ = ann.send(rewording(ann, id, outdoors))
    for member in [ann, bo] {
      expect member.open_tab("/loans").texts(css(".agreed")) == ["Request's note: {indoors}"]
    }
  })
}
