// A borrower's ask to keep a loan's lights for longer, and the lender's answer.
import calls
import widgets/dialog
import ../../src/extensions
import ../../src/loans { ListedLoan }
import ../../src/rows { Ask }
import ./layout { Field }
import ./loan_steps { loan_name }
import ./wording { day_text }

pub view AskButton(loan: ListedLoan, today: Int) {
  var is_open = false

  <button class="small" aria-label="Keep longer: {loan_name(loan)}" on.click={@is_open = true}>
    "Keep longer"
  </button>
  if @is_open {
    <dialog.Dialog class="step" aria-label="Ask to keep them longer" on.close={@is_open = false}>
      <form
        on.submit={
          await Server.extensions.ask(loan.id, form)
          @is_open = false
        }
      >
        <h2>"Ask to keep {loan.tracking.out} × {loan.equipment}"</h2>
        <p class="muted">
          "The last day stays {day_text(loan.dates.last_day(), today)} until {loan.partner.name} agrees."
          if loan.tracking.ask is not none { " This replaces your earlier ask." }
        </p>
        <Field label="New last day" name="last" type="date" required autofocus/>
        <footer>
          <button class="primary">"Ask"</button>
          <button type="button" on.click={@is_open = false}>"Cancel"</button>
        </footer>
      </form>
    </dialog.Dialog>
  }
}

// An ask that's waiting for an answer.
pub view WaitingAsk(loan: ListedLoan, ask: Ask, today: Int) {
  live decision = calls.deciding_on(ask)
  live until = day_text(ask.last.day_number(), today)

  <div class="ask">
    if loan.direction == :borrowing {
      <span>"You've asked to keep {loan.tracking.out} until {@until}"</span>
      <div class="row">
        <button
          class="small"
          aria-label="Withdraw: {loan_name(loan)}"
          on.click={await Server.extensions.withdraw(loan.id, @decision.seen)}
        >
          "Withdraw"
        </button>
      </div>
    } else {
      <span>"They ask to keep {loan.tracking.out} until {@until}"</span>
      <LendersAnswer loan={loan} ask={ask} until={@until}/>
    }
  </div>
}

view LendersAnswer(loan: ListedLoan, ask: Ask, until: Str) {
  live decision = calls.deciding_on(ask)
  live can_spare = Server.extensions.can_spare(loan.id)

  match @can_spare {
    some(some(true)) => <span class="status success">"You can spare them"</span>
    some(some(false)) => <span class="status danger">"You can't spare them"</span>
    else => {}
  }
  <div class="row">
    // These are two buttons so that the change which enables Agree doesn't also stop its first
    // press.
    if @can_spare is some(some(false)) {
      <button class="small" aria-label="Agree: {loan_name(loan)}" disabled>"Agree"</button>
    } else {
      <AgreeButton loan={loan} until={until}/>
    }
    <button
      class="small"
      aria-label="Decline: {loan_name(loan)}"
      on.click={await Server.extensions.decline(loan.id, @decision.seen)}
    >
      "Decline"
    </button>
  </div>
}

view AgreeButton(loan: ListedLoan, until: Str) {
  live decision = calls.deciding_on(loan.tracking)

  action agree() {
    skip if running

    is_sure = await dialog.confirm(
      "Lend {loan.tracking.out} × {loan.equipment} to {loan.partner.name} until {until}?",
      "They'll travel back the day after. This can't be undone.",
      accept: "Extend the loan",
    )

    if is_sure { await Server.extensions.agree(@decision.seen) }
  }

  <button class="primary small" aria-label="Agree: {loan_name(loan)}" on.click={agree()}>
    "Agree"
  </button>
}
