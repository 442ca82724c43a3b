// How a firm's own request is shown, wherever it's listed.
import ../../src/requests { OwnRequest }

pub view StatusBadge(request: OwnRequest, offer_count: Int = 0) {
  match request.status {
    :open if offer_count > 0 => <span class="badge primary">
      {offer_count.with_noun("offer", "offers")}
    </span>
    :open => <span class="badge">"Open"</span>
    :filled => <span class="badge success">"Filled"</span>
    :closed => <span class="badge">"Closed"</span>
    :expired => <span class="badge danger">"Ran out of time"</span>
  }
}

pub view Progress(request: OwnRequest) {
  <span class="filled">
    <progress aria-label="Agreed" value={request.filled} max={request.quantity}></progress>
    <span class="number">"{request.filled} of {request.quantity}"</span>
  </span>
}
