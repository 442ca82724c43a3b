// The buttons with which a lender records where a loan's lights are.
import calls
import widgets/dialog
import ../../src/dispatch
import ../../src/loans { ListedLoan }
import ./layout { Field }

// Tells one row's buttons from another's.
pub fn loan_name(loan: ListedLoan) -> Text { "{loan.equipment} with {loan.partner.name}" }

pub view SendButton(loan: ListedLoan) {
  live decision = calls.deciding_on(loan.tracking)

  action send() {
    skip if running

    is_sure = await dialog.confirm(
      "Mark {loan.quantity} × {loan.equipment} as sent to {loan.partner.name}?",
      "This can't be undone, and the loan can't then be canceled. They'll count as lent until you check them in.",
      accept: "They're sent",
    )

    if is_sure { await Server.dispatch.mark_sent(@decision.seen) }
  }

  <button class="small" aria-label="Mark as sent: {loan_name(loan)}" on.click={send()}>
    "Mark as sent"
  </button>
}

pub view CheckInButton(loan: ListedLoan) {
  live decision = calls.deciding_on(loan.tracking)
  var is_open = false

  <button class="small" aria-label="Check in: {loan_name(loan)}" on.click={@is_open = true}>
    "Check in"
  </button>
  if @is_open {
    <dialog.Dialog class="step" aria-label="Check lights in" on.close={@is_open = false}>
      <form
        on.submit={
          await Server.dispatch.check_in(@decision.seen, form)
          @is_open = false
        }
      >
        <h2>"Check in {loan.equipment} from {loan.partner.name}"</h2>
        <p class="muted">
          "{loan.tracking.out} still out. Those that you check in are free from tomorrow, and this can't be undone."
        </p>
        <Field label="How many came back" name="quantity" inputmode="numeric" required autofocus/>
        <footer>
          <button class="primary">"Check them in"</button>
          <button type="button" on.click={@is_open = false}>"Cancel"</button>
        </footer>
      </form>
    </dialog.Dialog>
  }
}
