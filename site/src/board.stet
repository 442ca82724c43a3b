// The board, for someone whose firm has been admitted.
import ../../src/account { Me }
import ../../src/lending { PartnerRequest }
import ./layout { Heading }
import ./partner_request { PartnerRequestCard }
import ./requests_screen { PostLink }

pub view Board(firm: Str, me: Me) {
  live asked = Server.lending.list()

  <Heading title="Board" about={firm}><PostLink/></Heading>
  if @asked is some(requests) { <PartnersNeed requests={requests} today={me.today}/> }
}

view PartnersNeed(requests: [PartnerRequest], today: Int) {
  <section class="stack" aria-label="Partners you can help">
    <h2>"Partners you can help"</h2>
    if requests.is_empty() {
      <p class="empty">
        "Nobody needs anything that you have free. A request shows here only if you can spare some."
      </p>
    }
    for request in requests { <PartnerRequestCard request={request} today={today}/> }
  </section>
}
