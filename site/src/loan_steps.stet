// The buttons with which a lender records where a loan's lights are.
import calls
import widgets/dialog
import ../../src/dispatch
import ../../src/loans { ListedLoan }

// Tells one row's buttons from another's.
pub fn loan_name(loan: ListedLoan) -> Text { "{loan.equipment} with {loan.partner.name}" }

pub view SendButton(loan: ListedLoan) {
  live decision = calls.deciding_on(loan.tracking)

  action send() {
    skip if running

    is_sure = await dialog.confirm(
      "Mark {loan.quantity} × {loan.equipment} as sent to {loan.partner.name}?",
      "This can't be undone, and the loan can't then be canceled. They'll count as lent until you check them in.",
      accept: "They're sent",
    )

    if is_sure { await Server.dispatch.mark_sent(@decision.seen) }
  }

  <button class="small" aria-label="Mark as sent: {loan_name(loan)}" on.click={send()}>
    "Mark as sent"
  </button>
}
