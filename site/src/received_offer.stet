// An offer that a partner has made on one of the firm's requests.
import calls
import widgets/relative_time { RelativeTime }
import widgets/toasts
import ../../src/borrowing { ReceivedOffer }
import ./firm_screen { FirmCard }
import ./suggestion { suggestion }

pub view ReceivedOfferCard(offer: ReceivedOffer, still_needed: Int) {
  live proposal = offer.proposal
  live lender = offer.lender.name
  live decision = calls.deciding_on(@proposal)
  live name = "accept {@proposal.request_id} {@proposal.lender_id}"
  live quantity = suggestion(@name, "{min(@proposal.quantity, still_needed)}")

  <article class="card received" aria-label="Offer from {@lender}">
    <FirmCard firm={offer.lender}/>
    <div class="two-lines">
      <strong class="amount">"Offers {@proposal.quantity}"</strong>
      if not @proposal.note.is_blank() { <span>{@proposal.note}</span> }
      <small><RelativeTime at={@proposal.made_at} is_past={true}/></small>
    </div>
    // Unlike the offer form, this has no field but the quantity. So nothing else begins it, and its
    // key needn't tie other typing to the suggestion.
    // allow(unchecked-edit): It only suggests a quantity, and the offer itself goes as a Seen.
    <form
      key={@name}
      on.submit={
        await Server.borrowing.accept(@decision.seen, form)
        @quantity.finish()
        toasts.show("The loan from {@lender} is agreed.", kind: :success)
      }
    >
      // This is hidden and not removed, so that it keeps what was typed.
      <input
        name="quantity"
        aria-label="How many from {@lender}"
        inputmode="numeric"
        value={@quantity.field_default}
        on.input={@quantity.enter(value)}
        hidden={not offer.stands}
        required
      />
      if offer.stands {
        <button class="primary" aria-label="Accept from {@lender}">"Accept"</button>
      } else if offer.is_on_hold {
        <span class="status warning">"Waiting for {@lender} to confirm your new note"</span>
      } else {
        <span class="status danger">"No longer available"</span>
      }
      <button
        type="button"
        class="ghost"
        aria-label="Decline {@lender}"
        on.click={
          await Server.borrowing.decline(@decision.seen)
          @quantity.finish()
        }
      >
        "Decline"
      </button>
    </form>
  </article>
}
