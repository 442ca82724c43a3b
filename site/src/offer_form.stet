// A firm's answer to a partner's request: the form for an offer, or what has become of it.
import calls { Edit }
import editing { Draft }
import widgets/toasts
import ../../src/lending { OwnOffer, PartnerRequest, Terms }
import ./layout { Field }
import ./suggestion { suggestion }

pub view Answer(request: PartnerRequest) {
  if request.offer is some(offer) {
    <MadeOffer request={request} offer={offer}/>
  } else {
    <OfferForm request={request}/>
  }
}

view MadeOffer(request: PartnerRequest, offer: OwnOffer) {
  var is_editing = false

  // Otherwise the form would come back by itself, without what had been typed in it.
  task stop_editing {
    run while request.most == 0

    @is_editing = false
  }

  if offer.earlier_note is some(earlier) {
    <dl class="notes">
      <LabeledNote label="The note that you offered on" note={earlier}/>
      <LabeledNote label="The note now" note={request.note}/>
    </dl>
  }
  if @is_editing and request.most > 0 {
    <ReviseForm request={request} terms={offer.terms} on.close={@is_editing = false}/>
  } else {
    <OfferSummary request={request} offer={offer} on.edit={@is_editing = true}/>
  }
}

view LabeledNote(label: Str, note: Str) {
  <div>
    <dt>{label}</dt>
    <dd class="note">
      if note.is_blank() { <i class="muted">"No note"</i> } else { "{note}" }
    </dd>
  </div>
}

view OfferForm(request: PartnerRequest) {
  live note = calls.deciding_on(request.note)

  // Any less than the need would be all that the firm can spare, which is its secret.
  live quantity = suggestion(
    "offer {request.id}",
    if request.spare >= request.still_needed { "{request.still_needed}" } else { "" },
  )

  // Terms are typed with the quantity beside them in mind. So typing them begins the form too, and
  // the key keeps a reload from putting them back beside another suggestion.
  // allow(unchecked-edit): It only suggests a quantity, and the server won't replace an offer.
  <form
    class="terms"
    key={(request.id, @quantity.suggested)}
    on.input={@quantity.begin()}
    on.submit={
      await Server.lending.offer(request.id, @note.seen, form)
      @quantity.finish()
      form.reset()
      toasts.show("Your offer has gone to {request.asker.name}.", kind: :success)
    }
  >
    <Field
      label="How many"
      name="quantity"
      inputmode="numeric"
      value={@quantity.field_default}
      on.input={@quantity.enter(value)}
      required
    />
    <Field label="Terms" name="note" placeholder="Rate, pickup (optional)"/>
    <button class="primary">"Offer"</button>
  </form>
}

view ReviseForm(request: PartnerRequest, terms: Terms, on.close) {
  var draft = Draft.of(terms)
  live note = calls.deciding_on(request.note)

  <form
    class="terms"
    edits={edit @draft}
    key={request.id}
    on.submit={
      await Server.lending.revise(request.id, @note.seen, form)
      on.close()
    }
  >
    <Field label="How many" inputmode="numeric" value={edit @draft.quantity} required autofocus/>
    <Field label="Terms" value={edit @draft.note} placeholder="Rate, pickup (optional)"/>
    <button class="primary">"Send"</button>
    <button type="button" class="ghost" on.click={on.close()}>"Cancel"</button>
  </form>
}

view OfferSummary(request: PartnerRequest, offer: OwnOffer, on.edit) {
  live decision = calls.deciding_on(offer.revision)

  <div class="row offer">
    <div class="two-lines">
      <strong>"You offered {offer.terms.quantity}"</strong>
      if not offer.terms.note.is_blank() { <small>{offer.terms.note}</small> }
      match offer.state {
        :waiting => <span class="status primary">"Waiting for {request.asker.name}"</span>
        :declined => <span class="status">"Declined"</span>
        :too_many => <span class="status danger">"You can no longer spare that many"</span>
        :filled => {
          <span class="status">"No longer needed"</span>
          <small>
            "Your offer can still be accepted if the request opens again, unless you withdraw it."
          </small>
        }
        :closed => <span class="status">"The request is closed"</span>
        :suspended => <span class="status warning">"On hold while a firm is suspended"</span>
        :on_hold => <span class="status warning">"On hold, since the note has changed"</span>
      }
    </div>
    <div class="row actions end">
      if offer.state == :on_hold { <ConfirmButton request={request} terms={offer.terms}/> }
      if request.most > 0 {
        <button class="small" on.click={on.edit()}>
          if offer.state == :declined { "Offer again" } else { "Change" }
        </button>
      }
      <button
        class="ghost small"
        on.click={await Server.lending.withdraw(request.id, @decision.seen)}
      >
        if offer.state is :declined | :closed { "Dismiss" } else { "Withdraw" }
      </button>
    </div>
  </div>
}

view ConfirmButton(request: PartnerRequest, terms: Terms) {
  live note = calls.deciding_on(request.note)

  <button
    class="primary small"
    on.click={
      _ = await Server.lending.revise(request.id, @note.seen, Edit.of(terms, terms))
      toasts.show("Your offer has gone to {request.asker.name}.", kind: :success)
    }
  >
    "Confirm"
  </button>
}
