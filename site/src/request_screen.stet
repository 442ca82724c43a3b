// One of a firm's own requests.
import calls
import editing { Draft }
import widgets/dialog
import widgets/toasts
import ../../src/account
import ../../src/requests { Amendment, OwnRequest }
import ./layout { Field, Heading }
import ./loans_screen { LoanTable }
import ./pickers { NoteField }
import ./received_offer { ReceivedOfferCard }
import ./request_parts { StatusBadge }
import ./shell { Shell }
import ./wording { dates_text, day_text, transport_text }
import ../../src/borrowing
import ../../src/loans
import ../../src/reminders

view RequestScreen(id: Text) at "/requests/{id}" in Shell {
  live me = await Server.account.me()
  live request = await Server.requests.one(id)
  live offers = await Server.borrowing.offers(id)
  live agreed = await Server.loans.for_request(id)
  live reminder = await Server.reminders.last(id)

  <Heading
    title="{@request.quantity} × {@request.equipment}"
    about="{dates_text(@request.dates, @me.today)}. {transport_text(@request.dates)}."
  >
    if @request.status == :open {
      <RemindButton id={id}/>
    }
    if @request.may_change { <Buttons request={@request}/> }
  </Heading>
  if not @request.note.is_blank() { <p class="note">{@request.note}</p> }
  <dl class="stats">
    <div><dt>"Asked for"</dt><dd>{@request.quantity}</dd></div>
    <div><dt>"Agreed"</dt><dd>{@request.filled}</dd></div>
    <div><dt>"Still to find"</dt><dd>{@request.quantity - @request.filled}</dd></div>
    <div><dt>"Status"</dt><dd class="standing"><StatusBadge request={@request}/></dd></div>
  </dl>
  if @reminder is some(last) {
    partners = last.partner_count.with_noun("partner", "partners")
    <p class="reminder two-lines">
      <span>"Last reminder: {day_text(last.day, @me.today)}, for {partners}"</span>
      <small>
        "Those who can spare none, or have turned mail off, are counted but not mailed."
      </small>
    </p>
  }
  if @request.status == :open {
    <section class="stack">
      <h2>"Offers"</h2>
      if @offers.is_empty() {
        <p class="empty">
          "No offer is waiting. Partners who can spare some see your request, but you aren't told who they are."
        </p>
      }
      for offer in @offers key offer.proposal.lender_id {
        <ReceivedOfferCard offer={offer} still_needed={@request.quantity - @request.filled}/>
      }
    </section>
  }
  if not @agreed.is_empty() {
    <section class="stack">
      <h2>"Loans"</h2>
      <LoanTable listed={@agreed} today={@me.today}/>
    </section>
  }
}

view RemindButton(id: Text) {
  <button
    on.click={
      await Server.reminders.remind(id)
      toasts.show("Your reminder is on its way.", kind: :success)
    }
  >
    "Remind partners"
  </button>
}

view Buttons(request: OwnRequest) {
  live decision = calls.deciding_on(request)
  var is_amending = false

  action close() {
    skip if running

    detail = "Partners won't be able to offer any more. The loans that you've agreed stand."
    if await dialog.confirm(
      "Close this request?",
      detail,
      accept: "Close it",
      is_destructive: true,
    ) {
      await Server.requests.close(@decision.seen)
    }
  }

  <button on.click={@is_amending = true}>"Change"</button>
  <button on.click={close()}>"Close request"</button>
  if @is_amending {
    <AmendDialog request={request} on.close={@is_amending = false}/>
  }
}

view AmendDialog(request: OwnRequest, on.close) {
  var draft = Draft.of(Amendment { quantity: request.quantity, note: request.note })

  <dialog.Dialog aria-label="Change the request" on.close={on.close()}>
    <form
      edits={edit @draft}
      key={request.id}
      on.submit={
        await Server.requests.amend(request.id, form)
        on.close()
      }
    >
      <h2>"Change the request"</h2>
      <p class="muted">"For other dates or another type, close it and post a new one."</p>
      <Field label="How many" inputmode="numeric" value={edit @draft.quantity} required autofocus/>
      <NoteField label="Note for partners" note={edit @draft.note}/>
      <p class="muted">
        "If you change the note, lenders have to confirm the offers that they've made."
      </p>
      <footer>
        <button class="primary">"Save"</button>
        <button type="button" on.click={on.close()}>"Cancel"</button>
      </footer>
    </form>
  </dialog.Dialog>
}
