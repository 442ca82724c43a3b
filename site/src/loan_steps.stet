// The buttons with which a lender records where a loan's lights are.
import calls { Seen }
import widgets/dialog
import ../../share/losses { stock_after_loss }
import ../../src/dispatch
import ../../src/loans { ListedLoan }
import ../../src/rows { Count, Quantity }
import ../../src/tracking { Tracking }
import ./layout { Field }

// Tells one row's buttons from another's.
pub fn loan_name(loan: ListedLoan) -> Text { "{loan.equipment} with {loan.partner.name}" }

pub view SendButton(loan: ListedLoan) {
  live decision = calls.deciding_on(loan.tracking)

  action send() {
    skip if running

    is_sure = await dialog.confirm(
      "Mark {loan.quantity} × {loan.equipment} as sent to {loan.partner.name}?",
      "This can't be undone, and the loan can't then be canceled. They'll count as lent until you check them in.",
      accept: "They're sent",
    )

    if is_sure { await Server.dispatch.mark_sent(@decision.seen) }
  }

  <button class="small" aria-label="Mark as sent: {loan_name(loan)}" on.click={send()}>
    "Mark as sent"
  </button>
}

pub view CheckInButton(loan: ListedLoan) {
  live decision = calls.deciding_on(loan.tracking)
  var is_open = false

  <button class="small" aria-label="Check in: {loan_name(loan)}" on.click={@is_open = true}>
    "Check in"
  </button>
  if @is_open {
    <dialog.Dialog class="step" aria-label="Check lights in" on.close={@is_open = false}>
      <form
        on.submit={
          await Server.dispatch.check_in(@decision.seen, form)
          @is_open = false
        }
      >
        <h2>"Check in {loan.equipment} from {loan.partner.name}"</h2>
        <p class="muted">
          "{loan.tracking.out} still out. Those that you check in are free from tomorrow, and this can't be undone."
        </p>
        <Field label="How many came back" name="quantity" inputmode="numeric" required autofocus/>
        <footer>
          <button class="primary">"Check them in"</button>
          <button type="button" on.click={@is_open = false}>"Cancel"</button>
        </footer>
      </form>
    </dialog.Dialog>
  }
}

pub view WriteOffButton(loan: ListedLoan) {
  live decision = calls.deciding_on(loan.tracking)
  var is_open = false

  <button class="ghost small" aria-label="Write off: {loan_name(loan)}" on.click={@is_open = true}>
    "Write off"
  </button>
  if @is_open {
    <WriteOffDialog loan={loan} seen={@decision.seen} on.close={@is_open = false}/>
  }
}

view WriteOffDialog(loan: ListedLoan, seen: Seen<Tracking>, on.close) {
  live owned = Server.dispatch.owned(loan.id)

  if @owned is some(count) {
    <dialog.Dialog class="step" aria-label="Write lights off" on.close={on.close()}>
      <WriteOffForm loan={loan} seen={seen} owned={count} on.close={on.close()}/>
    </dialog.Dialog>
  }
}

view WriteOffForm(loan: ListedLoan, seen: Seen<Tracking>, owned: Count, on.close) {
  live stock = calls.deciding_on(owned)
  var quantity: Quantity? = none

  <form
    on.submit={
      await Server.dispatch.write_off(seen, @stock.seen, form)
      await on.close()
    }
  >
    <h2>"Write off {loan.equipment} lent to {loan.partner.name}"</h2>
    <p class="muted">"{loan.tracking.out} still out. This can't be undone."</p>
    <Field
      label="How many are lost"
      name="quantity"
      inputmode="numeric"
      value={edit @quantity}
      required
      autofocus
    />
    <p role="status">
      "You own {owned}"
      if @quantity is some(lost) {
        ", and will then own " <strong>{stock_after_loss(owned, lost)}</strong>
      }
      "."
    </p>
    <footer>
      <button class="danger">"Write them off"</button>
      <button type="button" on.click={on.close()}>"Cancel"</button>
    </footer>
  </form>
}
