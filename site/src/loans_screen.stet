// What a firm has agreed to borrow and to lend.
import icons { Icon }
import extra/data_table
import widgets/dialog
import ../../src/account
import ../../src/loans { Direction, ListedLoan }
import ./layout { Heading, Pages, WhenTabs }
import ./loan_extension { AskButton, WaitingAsk }
import ./loan_steps { CheckInButton, SendButton, WriteOffButton }
import ./shell { Shell }
import ./wording { dates_text, lateness_text, short_day_text, transport_text }

view LoansScreen(edit past: Bool = false) at "/loans" in Shell {
  live me = await Server.account.me()
  live listed = await Server.loans.list(@past)

  <Heading title="Loans" about="What you've agreed to borrow and to lend."/>
  <WhenTabs is_past={edit @past}><LoanTable listed={@listed} today={@me.today}/></WhenTabs>
}

pub view LoanTable(listed: List<ListedLoan>, today: Int) {
  live columns = [
    data_table.column("equipment", "Equipment", cell_class: "wrap"),
    data_table.column("partner.name", "Partner", cell_class: "wrap"),
    data_table.column("dates.first", "Dates"),
    data_table.column("stage", "Status"),
    data_table.actions_column("Actions", width: 130),
  ]
  live table = data_table.table(listed, it => it.id, @columns)

  <data_table.Table table={@table} label="Loans" empty="There are no loans here.">
    view cell(loan, field) {
      match field {
        "equipment" => <div class="two-lines">
          <strong>"{loan.quantity} × {loan.equipment}"</strong>
          if loan.request_note is some(note) and not note.is_blank() {
            <small class="agreed"><b>"Request's note: "</b>{note}</small>
          }
          if not loan.note.is_blank() {
            <small class="agreed"><b>"Lender's terms: "</b>{loan.note}</small>
          }
        </div>
        "partner.name" => <Partner loan={loan}/>
        "dates.first" => <div class="two-lines">
          <span>{dates_text(loan.dates, today)}</span>
          <small>{transport_text(loan.dates)}</small>
          if loan.tracking.ask is some(ask) {
            <WaitingAsk loan={loan} ask={ask} today={today}/>
          }
        </div>
        "stage" => <Status loan={loan} today={today}/>
        else => <Buttons loan={loan} today={today}/>
      }
    }
  </data_table.Table>
  <Pages table={@table}/>
}

view Partner(loan: ListedLoan) {
  is_lending = loan.direction == :lending

  <div class="firm-card">
    <span class="direction" class.lending={is_lending}>
      <Icon name={if is_lending { icons.arrow_up_right } else { icons.arrow_down_left }}/>
    </span>
    <div class="two-lines">
      <span>
        if is_lending { "To {loan.partner.name}" } else { "From {loan.partner.name}" }
      </span>
      <small>{loan.partner.phone}</small>
    </div>
  </div>
}

view Status(loan: ListedLoan, today: Int) {
  tracking = loan.tracking

  <div class="progress">
    <StageBadge loan={loan} today={today}/>
    if tracking.sent_on is some(day) {
      <small>"Sent on {short_day_text(day)}"</small>
      <small>"{tracking.out} out · {tracking.back} back · {tracking.lost} lost"</small>
    }
  </div>
}

view Buttons(loan: ListedLoan, today: Int) {
  <div class="steps">
    if loan.tracking.sent_on is none {
      if loan.direction == :lending and loan.stage is :going_out | :on_loan | :coming_back {
        <SendButton loan={loan}/>
      }
      if loan.stage is :agreed | :going_out { <CancelButton loan={loan}/> }
    } else if loan.tracking.out > 0 and loan.direction == :lending {
      <CheckInButton loan={loan}/>
      <WriteOffButton loan={loan}/>
    } else if loan.tracking.out > 0 {
      <AskButton loan={loan} today={today}/>
    }
  </div>
}

view StageBadge(loan: ListedLoan, today: Int) {
  match loan.stage {
    :agreed => <span class="badge success">"Agreed"</span>
    :going_out => <span class="badge warning">"Travels today"</span>
    :on_loan => <span class="badge primary">"On loan"</span>
    :coming_back => <span class="badge warning">"Returns today"</span>
    :late => <span class="badge danger">{lateness_text(loan.dates, today)}</span>
    :finished => <span class="badge">"Finished"</span>
    :canceled_by_us => <span class="badge">"You canceled"</span>
    :canceled_by_them => <span class="badge danger">"They canceled"</span>
  }
}

table consequence(direction: Direction) -> Str {
  :borrowing => "The lender gets it back to offer elsewhere, and your request needs that many more."
  :lending   => "They're counting on it, so it's worth phoning them too."
}

view CancelButton(loan: ListedLoan) {
  action cancel() {
    skip if running

    is_sure = await dialog.confirm(
      "Cancel the loan of {loan.quantity} × {loan.equipment}?",
      consequence(loan.direction),
      accept: "Cancel the loan",
      decline: "Keep it",
      is_destructive: true,
    )

    if is_sure { await Server.loans.cancel(loan.id) }
  }

  <button
    class="ghost small"
    aria-label="Cancel {loan.equipment} with {loan.partner.name}"
    on.click={cancel()}
  >
    "Cancel"
  </button>
}
